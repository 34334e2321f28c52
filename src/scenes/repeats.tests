// Filling a break as fully as possible, and sparing listeners a repeat.
import server/scenarios
import ./helpers {
  cue, entry, frames, listen, publish, request, run_break, spots_heard, store, store_cab_and_van,
  with_ann_listening, with_tea_heard, Heard,
}

with scenarios

test "a clip isn't repeated if one that's never been heard fits as well" {
  with_tea_heard(() => {
    store_cab_and_van()
    store("wine", 4)
    run_break(3, 4)
    expect spots_heard("ann") == "wine"
  })
}

test "a clip is repeated if the new one would leave padding, or is for another region" {
  with_tea_heard(() => {
    store_cab_and_van()
    if each(true, false) { store("wine", 3) } else { store("wine", 4, regions: "fr") }
    run_break(3, 4)
    expect spots_heard("ann") is "cab tea" | "tea van"
  })
}

test "a clip that's been heard once goes before one that's been heard twice" {
  with_tea_heard(() => {
    run_break(3, 2)
    expect spots_heard("ann") == "tea"
    request("REMOVE tea\n")
    store_cab_and_van()
    store("wine", 4)
    run_break(6, 8)
    expect spots_heard("ann") == "cab van wine"

    store("tea", 2)
    run_break(15, 4)
    expect spots_heard("ann") == "wine"
  })
}

test "each listener is spared its own repeats" {
  with_ann_listening(() => {
    listen("bo", "fr")
    store("tea", 2, regions: "uk")
    store("wine", 4, regions: "fr")
    run_break(0, 4)
    expect spots_heard("ann") == "pad pad tea" and spots_heard("bo") == "wine"

    store("tea", 2)
    store("wine", 4)
    store_cab_and_van()
    run_break(5, 4)
    expect spots_heard("ann") == "wine"
    expect spots_heard("bo") is "cab tea" | "tea van"
  })
}

test "a repeat is spared among more than six clips" {
  with_tea_heard(() => {
    for number in 1..=8 { store("car{number}", 2, groups: "cars") }
    for name in ["wine", "yarn"] { store(name, 4) }
    run_break(3, 8)
    spots = spots_heard("ann")
    expect not spots.contains("tea") and not spots.contains("pad")
    expect 2 * spots.count("car") + 4 * (spots.count("wine") + spots.count("yarn")) == 8
  })
}

// ## Two large groups

// Stores thirty bank spots of 15 seconds and thirty car spots of 30. All but the first two of the
// cars are for `later_car_regions`.
fn store_banks_and_cars(later_car_regions: Str) {
  for number in 1..=30 {
    store("bank{number.zero_pad(2)}", 750, groups: "banks")
    regions = if number <= 2 { "*" } else { later_car_regions }
    store("car{number.zero_pad(2)}", 1_500, regions: regions, groups: "cars")
  }
}

fn Heard.kinds(self) -> Text { @clips.map(name => name[..name.size - 2]).join(" ") }

// Publishes an entry point with this number and a break of two minutes, in rounds that nobody has
// to skip.
fn hear_long_break(number: Int, listeners: [Text]) -> List<Heard> {
  cue(entry(number) + "BREAK 6000\n")
  var all = listeners.map(_ => Heard {})
  for done in 0..6_000 by 500 {
    publish(frames(number + done + 1, number + done + 500))
    for index, listener in listeners { all[index].catch_up(listener) }
  }

  all
}

test "two large groups fill a break, and then fill the next with other clips" {
  with_ann_listening(() => {
    store_banks_and_cars(later_car_regions: "*")
    first = hear_long_break(0, ["ann"])[0]
    expect first.kinds() == "car bank car bank car" and first.padding == 0

    second = hear_long_break(6_001, ["ann"])[0]
    expect second.padding == 0 and not second.clips.any(name => first.clips.has(name))
  })
}

test "each region's break is as full as its own clips can make it" {
  with_ann_listening(() => {
    listen("bo", "fr")
    store_banks_and_cars(later_car_regions: "fr")
    [ann, bo] = hear_long_break(0, ["ann", "bo"]) else panic("there are two listeners")
    expect ann.kinds() == "bank car bank car bank" and ann.padding == 750
    expect ann.clips.has("car01") and ann.clips.has("car02")
    expect bo.padding == 0
  })
}
