// Why a sweep of each channel finds a clash if there's one anywhere in the register.
part of standing

spec fn are_apart(holdings: [Filing], distance: Int) -> Bool {
  every i in 0..holdings.size {
    every j in 0..holdings.size { i == j or not too_close(holdings[i], holdings[j], distance) }
  }
}

proof fn channels_are_separate(holdings: [Filing], bands: Bands) {
  claim has_no_clash(holdings, bands) == every channel: Channel {
    are_apart(holdings_on(holdings, channel), distance_for(bands, channel))
  }

  prove every channel: Channel {
    are_apart(holdings_on(holdings, channel), distance_for(bands, channel))
      == has_no_clash_on(holdings, channel, bands)
  } by {
    one_channel(holdings, channel, bands)
  }
}

spec fn has_no_clash_on(holdings: [Filing], channel: Channel, bands: Bands) -> Bool {
  every later in 0..holdings.size {
    every earlier in 0..later {
      not (holdings[later].channel == channel and clash(holdings[earlier], holdings[later], bands))
    }
  }
}

proof fn one_channel(holdings: [Filing], channel: Channel, bands: Bands) {
  claim are_apart(holdings_on(holdings, channel), distance_for(bands, channel))
    == has_no_clash_on(holdings, channel, bands)

  if holdings.last() is some(last) {
    (earlier, distance) = (holdings[..holdings.size - 1], distance_for(bands, channel))
    one_channel(earlier, channel, bands)
    rivals = holdings_on(earlier, channel)
    if last.channel == channel {
      prove (every other in earlier { not clash(other, last, bands) })
        == every other in rivals { not too_close(other, last, distance) }
    }
  }
}
