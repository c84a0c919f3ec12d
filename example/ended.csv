filing,reason
colne.json,expired
