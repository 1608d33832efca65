import math { pi }
import random
import ./hand { Grip }
import ./helpers { carry, run, sink_with, words_for }
import ./pile_helpers { crowd, flood, is_still, pile }
import ./placing { bring_in }
import ./scenes { Scene }
import ./sink { Sink }
import ./standing { Standing }
import ./vector { vec }

fn low_tide() -> Snapshot {
  var sink = Scene.low_tide.sink()
  run(edit sink, 0.1)
  Snapshot { ..Snapshot(sink), last_touched: 2 }
}

test "text that's cut short, or has a letter changed, can't be read" {
  text = pack(low_tide(), :exact)
  expect unpack(text) == low_tide() and unpack("{text}A") is none and unpack("é") is none
  for at in 0..text.size {
    other = if text[at] == 'A' { "B" } else { "A" }
    expect unpack(text[..at]) is none and unpack("{text[..at]}{other}{text[at + 1..]}") is none
  }
}

test "bytes that are changed under a true checksum break nothing" {
  set_time_limit(120s)
  var rng = random.new(1), opened = 0
  honest =
    codec.from_base64(pack(low_tide(), each(Detail.exact, :rounded))) else panic("it's base64")
  for _ in 0..3000 {
    var body: List<u8> = honest[4..]
    for _ in 0..=rng.below(3) {
      at = rng.below(body.size)
      match rng.below(4) {
        0 => body.remove(at)
        1 => for _ in 0..rng.below(10) { body.insert(at, 255) }
        else => body[at] = u8(rng.below(256))
      }
    }

    var bytes = List<u8>()
    bytes.put_be32(crc.crc32(0, body))
    var sink = unpack(codec.base64_url(bytes + body))?.sink() else continue
    opened += 1
    run(edit sink, 0.1)
  }

  expect opened > 100
}

// Twelve of a kind, dropped into each other. These have more contacts than any mixed pile.
fn stacks(kind: Kind, angle: F64, count: Int) -> Sink {
  var sink = Sink()
  for i in 0..12 {
    sink.add(bring_in(sink, kind, angle, vec(26.0 * F64(i % count - 1), 0.0)) else continue)
    run(edit sink, 1.0)
  }

  run(edit sink, 15.0)
  sink
}

// Rounded, it's well within a link's 4,000 characters. It's the same to look at, and stays as
// still.
fn check_rounded(take sink: Sink, most_characters: Int) {
  text = pack(Snapshot(sink), :rounded)
  expect text.size <= most_characters
  var back = unpack(text)?.sink() else panic("a sink that play gave was refused")
  expect back.survey == sink.survey and words_for(back) == words_for(sink)
  if not is_still(sink) { return }
  run(edit sink, 3.0)
  run(edit back, 3.0)
  expect words_for(back) == words_for(sink)
  for index, dish in sink.dishes {
    expect (dish.position - back.dishes[index].position).length() < 0.001
  }
}

test "stacks of one kind fit in a link, and stay still" {
  set_time_limit(300s)
  check_rounded(stacks(Kind.all[each(0..6)], each(0.0, pi), each(1, 3)), 2900)
}

test "full sinks fit in a link and stay still, before and after a flood" {
  set_time_limit(300s)
  var sink = crowd(each(0..6))
  check_rounded(sink, 2900)
  flood(edit sink)
  check_rounded(sink, 2900)
}

test "a full sink fits in a link with a trickle running through it, or a stream falling past it" {
  set_time_limit(120s)
  var sink = crowd(201)
  flood(edit sink)
  expect sink.dishes.size == 12 and sink.water.falling.size > 20
  check_rounded(sink, 3900)

  var poured_on = stacks(:pan, pi, 1)
  poured_on.plumbing.swing_to(31.0)
  poured_on.plumbing.tap = 5
  run(edit poured_on, 1.0)
  expect poured_on.water.falling.size > 35
  check_rounded(poured_on, 3900)
}

test "a link is exact if that fits in a message, and rounded if not" {
  saved = low_tide()
  (exact, rounded) = (pack(saved, :exact), pack(saved, :rounded))
  address = "a".repeat(3999 - exact.size)
  expect link_to(saved, address) == "{address}#{exact}"
  expect link_to(saved, "{address}/") == "{address}/#{rounded}"
}

// A cup hangs on a pot's rim, beside an overturned glass, and the tap has just been opened.
const hung_cup =
  "dQsg1wEBAwW_1fD5IHO3rUAazgYyKbPLv8xdILcotqQ_Q4nkjBQamQA_cr8aP4A-qD98yaK_lMWSPyjy57-IrqIAQC"
    + "koQCe9PUpAJtRiyE7xKkAMSuAdt-iIAAAAAAAAAAAAAAAAAL-ac6q_uUQeP8Armr9Uj5K_jQkMAcA6AAAAAAAAQB-q"
    + "0M6x8alACSH7VEQtGAAAAAAAAAAAAUBMkBBycGTqAAAAADzyHBsAAAAAv5XCmAAAAAC_iYnIAwABAAABAQAAAQEAAQ"
    + "AFAwEBAUA9ZK9AEcgtAoMNwBP__0BGhVW9DAAAwE4AAD-REREAgw3AE___QEbFVb0MAADAS4AAP4EREQAD4MZbuK4J"
    + "AObszgPZoegC77sBGQHAE________MAUAAAAAAAAQBgREREREXUAAA"

test "a link that the first version wrote still opens" {
  saved = unpack(hung_cup) else panic("it can't be read")
  sink = saved.sink() else panic("it's refused")
  expect sink.dishes.map(dish => dish.kind) == [:pot, :cup, :glass] and saved.last_touched == 1
  expect words_for(sink) == ["Afloat in the sink", "Resting in the pot", "Afloat in the sink"]
  expect sink.water.in_dishes == [1_500_000, 153_400, 0] and sink.water.in_sink == 5_902_553
  expect sink.water.drained == 24_047 and sink.water.falling.size == 2
  expect sink.plumbing.tap == 25 and sink.plumbing.aim == -5.0 and not sink.plumbing.is_plugged
  expect sink.survey.partitions[1].size == 1 and Standing(sink, 2).trapped_air.is_near(57.1, 0.1)
}

// The first version counted air for these two bowls, though both are full of water. One has sunk
// with a cup in it, and counts 0.17 L. The other is held just under with a glass, and counts 4.4 L.
const sunken_bowl =
  "cQTVPgEAAgI_JHOiXMZ3pUAEO_5W7t6svuIde_mE4b8Gy0u8isdtwwFAMKrhR64UvQAAAAAAAAAAvORhf25XEfY89l"
    + "9Iaw007j0aZL3JpTFQPQRSF1bZsEM8m_Me_oxUAAA_MrMmqiYn_kAI30okBMcSvvuhir4HZWaHoNphi9tR8QE9GAAA"
    + "AAAAAAAAAAAAAAAAPJww5iBRG28819CKEoR7LD0SBtF516jRPOtXV8uICBy8400h-FAqMAIAAQAABAAFAAABQEB0Fc"
    + "__u-bAHiSdvV5JqwAGAAABQEFy1G9kihtAHiSdvV5E4wEEBQEAAUAl9VUomGZKwA67BPss40MBBQUBAAFALMKXpF3K"
    + "oEAOu3fT7mH5AAKthA7nkRaw9bgLsK6kCOyw8AIAAI0w0PKVlFREAAAAAAAAAABARH______EwEA"

const held_bowl =
  "LW-lpwEAAgM_b_Fjy1fepEAxkD9U90OpvntkKcAcL-6yW0CUrEdFbgFAe4BaHKwH9QAAAAAAAAAAPpAHRxLqVIu-tP"
    + "r8vhscI76fLY3TJ5g_PlDNPFry6cA-ONMJ82PGQAE_Z3TIMpNQg0A1PcL52TZyvoBmXJebloo-gWYujU1xgQA-tOFZ"
    + "-kxsDz6TVDqMwpDGvsSKa9C8AkG_Iaum0vgKxD5iThh7AQuAPscg1NHk-IACAAEAAAIBAQYBAAFAWpMNL4aIPcA-T8"
    + "BiXBW8AQIGAQABQFqTDlDjcX5APk_B7XiJcAa8AkAWsF43gBElQDhEKU5t_TRAOmZmPUjtcMA-AAnov2kiP6mZmZmZ"
    + "mZkBQDi9w2ll5c21AkAVzxaItDFQQDiEKVEI6ChAOmZmPal-nsA5AAm1mWfWP6VVVVVVVVUBQDi9w1SvSTOuAkAU7c"
    + "7Z7uruQDi5fqh92LZAOmZmPi5bVsA0AAmDw6RzP6EREREREREBQDi9w0Bi_SqoAkAUDIcrJKFzQDjkKVTWhvFAOmZm"
    + "PpMwXMAuABKlhsgsP5mZmZmZmZoBQDi9wyx_OjKhAkATKz98XNoyQDkEKVYUsZ9AOmZmPw4p0sAkABJFwVqkP5ERER"
    + "EREREBQDi9wxkBnyebAkASSffNlrDFQDkZfqw84G9AOmZmP6hj8MAUACPQn1ZbP4EREREREREBQDi9wwXnsJMCqctB"
    + "lcQjhP3XDuXv5Afe740GAACLLPu_niAx0gAAAAAAAAAAAAAAAAAAAAABAA"

test "a sink that the first version saved lets out no air that it never had" {
  saved = unpack(each(sunken_bowl, held_bowl)) else panic("it can't be read")
  var sink = saved.sink() else panic("it's refused")
  expect sink.water.in_dishes == saved.in_dishes
    and sink.survey.room_left(0) + sink.survey.room_left(1) < 0.1
  sink.grab(Grip { dish: 1, hold: :body })
  expect carry(edit sink, sink.dishes[1].position + vec(0.0, 10.0), 2.0) < 2.0
}
