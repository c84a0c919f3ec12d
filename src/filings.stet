// A licence filing, and the rules that compare two of them.
import time
import ./separation { Area, Metres, are_separated, is_far_enough }

pub data Band { name: Text, coordination_distance: Metres }

pub type ChannelNumber = Int where it >= 0

// Channels are numbered within their band.
pub data Channel { band: Band, number: ChannelNumber }

// `name` is the name of the filing's file, so no two filings of one audit have the same. Any bytes
// in it that aren't UTF-8 are escaped, which changes its order, so ties go by `name_bytes`.
pub data Filing {
  name: Text,
  name_bytes: List<u8>,
  region: Text,
  channel: Channel,
  area: Area,
  filed: time.Date,
}

// The earlier date wins, and the name settles a tie.
pub spec fn comes_first(a: Filing, b: Filing) -> Bool {
  a.filed < b.filed or (a.filed == b.filed and a.name_bytes < b.name_bytes)
}

pub spec fn too_close(a: Filing, b: Filing) -> Bool {
  not is_far_enough(a.area, b.area, a.channel.band.coordination_distance)
}

// Returns true if this filing would win a clash with `other`.
pub fn Filing.precedes(self, other: Filing) -> Bool {
  claim result == comes_first(self, other)

  if @filed == other.filed { @name_bytes < other.name_bytes } else { @filed < other.filed }
}

// Returns true if the two couldn't both hold this filing's channel.
pub fn Filing.is_too_close_to(self, other: Filing) -> Bool {
  claim result == too_close(self, other)

  not are_separated(@area, other.area, @channel.band.coordination_distance)
}
