// A bookmark as the part of an address after its "#". That has a version, the day, each night's
// works and each choice, in base 64, and then a checksum. Works have their day, a count and that
// many roads. A choice has its day, a count of no roads, and who reconsiders. If the choice that
// stands is a new one, it comes last, with the link's own day.
import codec
import crc
import cursor { Cursor }
import ./rules/inspection { could_be_made, is_lawful }
import ./rules/night { Who }
import ./rules/plan { Kind, Lanes, Plan, Road }
import ./settling { twelfth_for_link }
import ./story { Bookmark, Choice, Story, Works, roads_after, who_at_first }

pub const last_day = 1000
pub const most_changed_roads = 2000

// Change this if the map or the traffic changes, since an old link would then open another city.
const version: u8 = 2
const checksum_size = 8

// Once drivers have settled, the days aren't worth waiting for. With nothing built, none are.
fn without_settled_days(story: Story) -> Story {
  if story.works.is_empty() { return Story {} }
  story.until(min(story.day, twelfth_for_link(story) + 1))
}

// As much of a story as its link holds.
pub fn shared_part(story: Story) -> Story {
  var day = min(story.day, last_day), changed_roads = 0
  for works in story.works {
    changed_roads += works.roads.size
    if changed_roads > most_changed_roads { day = min(day, works.day) }
  }

  without_settled_days(story.until(day))
}

pub fn is_past_the_limit(story: Story) -> Bool { shared_part(story) != without_settled_days(story) }

// It's empty if nothing has been built. It may stop at an earlier day, but it still has the choice
// that stands.
pub fn code_for(bookmark: Bookmark) -> Text {
  story = shared_part(bookmark.story)
  if story.works.is_empty() { return "" }
  seal(bytes_of(Bookmark { story, chosen: bookmark.chosen }))
}

fn bytes_of(bookmark: Bookmark) -> List<u8> {
  story = bookmark.story
  var bytes: List<u8> = [version]
  bytes.put_be16(u16(story.day))
  for works in story.works {
    bytes.put_be16(u16(works.day))
    bytes.put_be16(u16(works.roads.size))
    for road in works.roads {
      bytes.put_be16(u16(road.from))
      bytes.put_be16(u16(road.to))
      bytes.push(u8(Int(road.kind) * 16 + road.lanes))
    }
  }

  for choice in story.choices { put_choice(edit bytes, choice) }
  if bookmark.chosen != story.latest_who() {
    put_choice(edit bytes, Choice { day: story.day, who: bookmark.chosen })
  }

  bytes
}

fn put_choice(edit bytes: List<u8>, choice: Choice) {
  bytes.put_be16(u16(choice.day))
  bytes.put_be16(0)
  bytes.push(u8(Int(choice.who)))
}

// The checksum is in hex, since a chat may take a last "-" or "_" for punctuation.
fn seal(bytes: [u8]) -> Text {
  codec.base64_url(bytes) + crc.crc32(0, bytes).hex(checksum_size)
}

pub table BadLink | reason: Str {
  damaged         | "That link is damaged, so it wasn't opened. Check that all of it was copied."
  outdated        | "That link is from an earlier version of this page, so it wasn't opened. It would now give a different city."
  impossible      | "That link has roads that the tools couldn't have made, so it wasn't opened."
}

// `first` is the plan that the city starts with.
pub fn bookmark_in(code: Str, first: Plan) -> Bookmark fails BadLink {
  claim if succeeds {
    is_lawful_every_night(result.story.works, first) and result.story.day <= 1000
  }

  if code.is_empty() { return Bookmark {} }
  bookmark = read_bookmark(unseal(code) else fail BadLink.damaged) catch e {
    match e {
      BadLink(why) => fail why
      cursor.Error(_) => fail BadLink.damaged
    }
  }

  story = bookmark.story
  if not is_in_order(story) or story != shared_part(story) { fail BadLink.damaged }
  if not could_be_built(story, first) { fail BadLink.impossible }
  bookmark
}

fn unseal(code: Str) -> List<u8>? {
  if code.size < checksum_size { return none }
  bytes =
    try codec.from_base64_exact(code.bytes[..code.size - checksum_size], codec.base64_url_safe)
  if seal(bytes) == code { bytes } else { none }
}

fn read_bookmark(bytes: [u8]) -> Bookmark {
  var input = cursor.new(bytes)
  written_by = input.u8()
  if 1 <= written_by < version { fail BadLink.outdated }
  if written_by != version { fail BadLink.damaged }
  var story = Story { day: input.be16() }, choices = List<Choice>()
  while not input.is_at_end() {
    var works = Works { day: input.be16(), roads: [] }
    for _ in 0..input.be16() { works.roads.push(read_road(edit input)) }
    if works.roads.is_empty() {
      who = Who.all.get(input.u8()) else fail BadLink.damaged
      choices.push(Choice { day: works.day, who })
    } else {
      story.works.push(works)
    }
  }

  if not are_changes(choices, story.day) { fail BadLink.damaged }
  story.choices = choices.filter(choice => choice.day < story.day)
  Bookmark { story, chosen: choices.last()?.who else who_at_first }
}

fn read_road(edit input: Cursor) -> Road {
  (from, to, build) = (input.be16(), input.be16(), Int(input.u8()))
  kind = Kind.all.get(build / 16) else fail BadLink.impossible
  lanes = Lanes.of(build % 16) else fail BadLink.impossible
  Road { from, to, kind, lanes }
}

// Something has been built, on nights that come one after another.
fn is_in_order(story: Story) -> Bool {
  var previous = 0
  for works in story.works {
    if works.day <= previous { return false }
    previous = works.day
  }

  previous > 0
}

// Each choice is for a later night than the last, and differs from it. None is after the link's
// day.
fn are_changes(choices: [Choice], day: Size) -> Bool {
  var previous = Choice { day: 0, who: who_at_first }
  for choice in choices {
    if choice.day <= previous.day or choice.who == previous.who { return false }
    previous = choice
  }

  previous.day <= day
}

// Each night has to make just the changes that it lists, and leave roads that the tools could have.
fn could_be_built(story: Story, first: Plan) -> Bool {
  claim if result { is_lawful_every_night(story.works, first) }

  var plan = copy first
  for done, works in story.works {
    invariant plan.roads == roads_after(story.works[..done], first.roads)

    before = copy plan
    works.build(edit plan)
    if not could_be_made(plan, first) or Works.between(works.day, before, plan) != works {
      return false
    }
  }

  true
}

spec fn is_lawful_every_night(nights: [Works], first: Plan) -> Bool {
  every count in 1..=nights.size { is_lawful(roads_after(nights[..count], first.roads), first) }
}
