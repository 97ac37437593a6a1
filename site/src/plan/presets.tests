test "every loop of every preset has a transfer point" {
  plan = each(Preset.all).plan()
  for rail in 0..plan.tracks.size {
    expect plan.transfers.any(it => it.one_end.rail == rail or it.other_end.rail == rail)
  }
}
