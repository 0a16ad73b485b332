fn offered(targets: [Target]) -> List<Offer> {
  targets.map(target => Offer { target, arrivals: 0 })
}

fn found(targets: [Target], typed: Str) -> List<Text> {
  search(offered(targets), typed).listed.map(offer => label(offer.target))
}

test "a target is found by a part of its name, or by the start of its label" {
  targets: List<Target> = [:everything, :kind("Gold"), :folder("town"), :asset("town/old_inn")]
  expect found(targets, "").size == 4
  expect found(targets, " OLD") == ["Kind: Gold", "Asset: town/old_inn"]
  expect found(targets, "folder") == ["Folder: town"] and found(targets, "every") == ["Everything"]
}

test "a long list is cut short, but never of the name that was typed" {
  targets = List.filled_by(150, n => Target.asset("rock_{n}")) + [Target.asset("rock")]
  matches = search(offered(targets), "rock")
  expect matches.listed.size == 101 and matches.left_out == 50
  expect matches.listed[100].target == :asset("rock")
}
