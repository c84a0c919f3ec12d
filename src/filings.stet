// A licence filing, and the rules that compare two of them.
import system
import time
import unicode
import ./separation { Area, Metres, Site, are_separated, is_far_enough }

// Each band's coordination distance, by the band's name. An audit has one such table, and a filing
// only names its band, so two filings for one channel can't disagree about the distance.
pub data Bands { distances: Map<Text, Metres> }

// A region's or a band's name. A stray space would otherwise split a region's tally in two.
pub type Name = Text
  where not it.is_empty() and unicode.trim(it) == it, "can't be blank, or start or end with a space"

pub type ChannelNumber = Int where it >= 0

// Channels are numbered within their band.
pub data Channel { band: Text, number: ChannelNumber }

// `name` is the name of the filing's file, so no two filings of one audit have the same. Any bytes
// in it that aren't UTF-8 are escaped, which changes its order, so ties go by `name_bytes`.
pub data Filing {
  name: Text,
  name_bytes: List<u8>,
  region: Text,
  channel: Channel,
  area: Area,
  filed: time.Date,
}

// Makes a filing from its name and its seven fields, as a form or a register's row gives them.
pub fn Filing.new(
  take name: Text,
  take region: Text,
  take band: Text,
  channel: ChannelNumber,
  easting: Int,
  northing: Int,
  radius: Metres,
  filed: time.Date,
) -> Filing {
  Filing {
    name_bytes: system.raw_name_bytes(name),
    name,
    region,
    channel: Channel { band, number: channel },
    area: Area { site: Site { easting, northing }, radius },
    filed,
  }
}

// The earlier date wins, and the name settles a tie.
pub spec fn comes_first(a: Filing, b: Filing) -> Bool {
  a.filed < b.filed or (a.filed == b.filed and a.name_bytes < b.name_bytes)
}

pub spec fn too_close(a: Filing, b: Filing, distance: Int) -> Bool {
  not is_far_enough(a.area, b.area, distance)
}

// Returns true if this filing would win a clash with `other`.
pub fn Filing.precedes(self, other: Filing) -> Bool {
  claim result == comes_first(self, other)

  if @filed == other.filed { @name_bytes < other.name_bytes } else { @filed < other.filed }
}

// Returns true if the two couldn't both hold a channel whose band has this coordination distance.
pub fn Filing.is_too_close_to(self, other: Filing, distance: Metres) -> Bool {
  claim result == too_close(self, other, distance)

  not are_separated(@area, other.area, distance)
}
