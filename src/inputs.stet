// What the readers of all the auditor's files share.

// The spec has no limit, but files are read whole. A filing's own fields take about 130 bytes, so
// this leaves room for attachments.
pub const max_file_mib = 64
pub const max_file_bytes = max_file_mib * 1024 * 1024

// Why a file can't be used, in words for the auditor.
pub data Invalid { reason: Text }
