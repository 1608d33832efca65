// Writes a snapshot as text that's short enough for a link, and reads it back. Links are passed
// around and kept, so any change to this format needs a new version, and has to read the old one.
import codec
import crc
import cursor { Cursor }
import leb128
import ./contacts { SavedContact }
import ./dish { SavedDish }
import ./partitions { Side }
import ./plumbing { TapSetting }
import ./saved_partitions { SavedPartition }
import ./shapes { Kind }
import ./snapshot { Snapshot }
import ./vector { Vector, vec }
import ./water { Drop, Flight }

// The two versions are laid out alike, but the first one's counts of air can't be trusted.
const first_version = 1
const version = 2

// Longer text isn't even looked at. A sink with all the drops that it may have takes about half of
// this.
const longest_text = 400_000

// Where the dishes and the standing water are is always exact. Speeds, impulses and drops can be
// cut to half of their bytes, which is six digits.
pub type Detail = exact | rounded

const longest_link = 4000

// The page's address, with a sink after it. That's rounded if it wouldn't otherwise fit in a
// message.
pub fn link_to(saved: Snapshot, address: Str) -> Text {
  exact = "{address}#{pack(saved, :exact)}"
  if exact.size <= longest_link { exact } else { "{address}#{pack(saved, :rounded)}" }
}

// Letters, digits, - and _, which need no escapes in an address. A checksum comes first.
pub fn pack(saved: Snapshot, detail: Detail) -> Text {
  var out = Writer { detail }
  out.whole(if saved.may_have_false_air { first_version } else { version })
  out.whole(Int(detail))
  out.snapshot(saved)
  var checksum = List<u8>()
  checksum.put_be32(crc.crc32(0, out.bytes))
  codec.base64_url(checksum + out.bytes)
}

// It's none unless the text is all of something that `pack` could have written.
pub fn unpack(text: Str) -> Snapshot? {
  claim never panics

  if text.size > longest_text { return none }
  bytes = try codec.from_base64_exact(text, codec.base64_url_safe)
  if try bytes.be32(0) != crc.crc32(0, bytes[4..]) { return none }
  read_whole(bytes[4..]) catch _ { none }
}

type Unreadable {}

fn read_whole(bytes: [u8]) -> Snapshot? {
  var input = Reader { cursor: cursor.new(bytes) }
  written_by = input.whole()
  if not first_version <= written_by <= version { return none }
  input.detail = input.one_of(Detail.all)
  saved = Snapshot { ..input.snapshot(), may_have_false_air: written_by == first_version }
  if input.cursor.is_at_end() { saved } else { none }
}

data Writer { detail: Detail, bytes: List<u8> = [] }
data Reader { cursor: Cursor, detail: Detail = :exact }

fn Writer.snapshot(edit self, saved: Snapshot) {
  @list(saved.dishes, (edit out, dish) => out.dish(dish))
  @list(saved.hosts, (edit out, hosts) => out.wholes(hosts))
  @list(saved.partitions, (edit out, partition) => out.partition(partition))
  @list(saved.contacts, (edit out, contact) => out.contact(contact))
  @list(saved.falling, (edit out, drop) => out.drop(drop))
  @wholes(saved.in_dishes)
  for count in [saved.from_tap, saved.in_sink, saved.drained, saved.tap, saved.last_touched] {
    @whole(count)
  }

  for number in [saved.spout_x, saved.aim, saved.seconds_alone] { @exact(number) }
  for is_set in [saved.is_plugged, saved.is_linked] { @flag(is_set) }
}

fn Reader.snapshot(edit self) -> Snapshot {
  Snapshot {
    dishes: @list((edit input) => input.dish()),
    hosts: @list((edit input) => input.list((edit inner) => Int(inner.whole()))),
    partitions: @list((edit input) => input.partition()),
    contacts: @list((edit input) => input.contact()),
    falling: @list((edit input) => input.drop()),
    in_dishes: @list((edit input) => input.whole()),
    from_tap: @whole(),
    in_sink: @whole(),
    drained: @whole(),
    tap: TapSetting.of(@whole()) else fail Unreadable {},
    last_touched: @whole(),
    spout_x: @exact(),
    aim: @exact(),
    seconds_alone: @exact(),
    is_plugged: @flag(),
    is_linked: @flag(),
  }
}

fn Writer.dish(edit self, dish: SavedDish) {
  @whole(Int(dish.kind))
  for number in [dish.position.x, dish.position.y, dish.angle, dish.slosh] { @exact(number) }
  if @present(dish.air) is some(air) { @exact(air) }
  for number in [dish.slosh_rate, dish.spin] { @number(number) }
  for pair in [dish.velocity, dish.jolt] { @vector(pair) }
}

fn Reader.dish(edit self) -> SavedDish {
  SavedDish {
    kind: @one_of(Kind.all),
    position: vec(@exact(), @exact()),
    angle: @exact(),
    slosh: @exact(),
    air: if @flag() { @exact() } else { none },
    slosh_rate: @number(),
    spin: @number(),
    velocity: @vector(),
    jolt: @vector(),
  }
}

fn Writer.partition(edit self, partition: SavedPartition) {
  for index in [partition.dish, partition.owner] { @whole(index) }
  @flag(partition.is_left)
  if @present(partition.wet_side) is some(side) { @whole(Int(side)) }
  if @present(partition.slipped_at) is some(point) {
    for number in [point.x, point.y] { @exact(number) }
  }
}

fn Reader.partition(edit self) -> SavedPartition {
  SavedPartition {
    dish: @whole(),
    owner: @whole(),
    is_left: @flag(),
    wet_side: if @flag() { @one_of(Side.all) } else { none },
    slipped_at: if @flag() { vec(@exact(), @exact()) } else { none },
  }
}

fn Writer.contact(edit self, contact: SavedContact) {
  for index in [contact.dish, contact.corner, contact.edge] { @whole(index) }
  if @present(contact.other) is some(other) { @whole(other) }
  if @present(contact.impulses) is some((pressure, rub)) {
    for number in [pressure, rub] { @number(number) }
  }
}

fn Reader.contact(edit self) -> SavedContact {
  SavedContact {
    dish: @whole(),
    corner: @whole(),
    edge: @whole(),
    other: if @flag() { @whole() } else { none },
    impulses: if @flag() { (@number(), @number()) } else { none },
  }
}

fn Writer.drop(edit self, drop: Drop) {
  @whole(drop.amount)
  for pair in [drop.flight.position, drop.flight.velocity] { @vector(pair) }
  @number(drop.flight.age)
  if @present(drop.flight.spilled_from) is some(height) { @number(height) }
}

fn Reader.drop(edit self) -> Drop {
  Drop {
    amount: @whole(),
    flight: Flight {
      position: @vector(),
      velocity: @vector(),
      age: @number(),
      spilled_from: if @flag() { @number() } else { none },
    },
  }
}

fn Writer.list<T>(edit self, items: [T], write: fn(edit Writer, T)) {
  @whole(items.size)
  for item in items { write(edit self, item) }
}

// A false count soon runs out of bytes, so nothing is set aside for it.
fn Reader.list<T: Owned, E>(edit self, read_item: fn(edit Reader) -> T fails E) -> List<T> {
  var items = List<T>()
  for _ in 0..@whole() { items.push(read_item(edit self)) }
  items
}

fn Writer.wholes(edit self, counts: [Int]) { @list(counts, (edit out, count) => out.whole(count)) }

fn Writer.whole(edit self, count: Int) { leb128.put(edit @bytes, u64(count)) }
fn Reader.whole(edit self) -> Size { @cursor.varint_size() }

fn Writer.flag(edit self, is_set: Bool) {
  @whole(if is_set { 1 } else { 0 })
}

fn Reader.flag(edit self) -> Bool { @one_of([false, true]) }

// Writes whether a value is there, and hands it back to be written next.
fn Writer.present<T: Owned>(edit self, take value: T?) -> T? {
  @flag(value is not none)
  value
}

fn Reader.one_of<T: Copy + Owned>(edit self, choices: [T]) -> T {
  choices.get(@whole()) else fail Unreadable {}
}

fn Writer.exact(edit self, number: F64) { @bytes.put_be64(number.bits()) }
fn Reader.exact(edit self) -> F64 { F64.from_bits(@cursor.be64()) }

fn Writer.number(edit self, number: F64) {
  if @detail == :exact { @exact(number) } else { @bytes.put_be32(u32(number.bits() >> 32)) }
}

fn Reader.number(edit self) -> F64 {
  if @detail == :exact { @exact() } else { F64.from_bits(u64(@cursor.be32()) << 32) }
}

fn Writer.vector(edit self, pair: Vector) {
  for number in [pair.x, pair.y] { @number(number) }
}

fn Reader.vector(edit self) -> Vector { vec(@number(), @number()) }
