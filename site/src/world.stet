// Runs the city and its twin against the real clock, and surveys each morning as it ends.
import ./lesson { Lesson }
import ./map/people
import ./map/streets { first_plan }
import ./net_change
import ./notebook { Notebook }
import ./rules/city { City }
import ./rules/clock
import ./rules/night { Night, Who }
import ./rules/plan { Plan }
import ./story { Story, Works }
import ./survey { Census, Survey }
import ./twin { Twin }

pub table Speed | ticks_per_second: F64 | nights_per_second: F64 {
  paused        | 0                     | 0
  slow          | 10                    | 0.8
  normal        | 130                   | 1
  fast          | 1400                  | 3
}

// The twin's morning may last longer than the city's. The rest of it is run at this pace, which is
// as much work as running both of them fast.
const catch_up_ticks_per_second = 2 * Speed.fast.ticks_per_second

// When everyone reconsiders, a night has ten times the searching. At this pace, a second of it is
// no more work than a second of an ordinary night that's going fast.
const busy_nights_per_second = Speed.fast.nights_per_second / 10

// The page opens on a rush hour that's already under way, and so does a day that's gone back to.
const opening_time = 35 * clock.minute

// `story` has each night from when it falls, so at night it leads to the next morning. There's no
// twin until the roads first change. `owed_ticks` is the part of a tick that has passed since the
// last whole one.
pub type World {
  pub readonly city: City,
  pub readonly survey: Survey,
  pub readonly notebook: Notebook = Notebook(),
  pub readonly story: Story = Story {},
  twin: Twin? = none,
  owed_ticks: F64 = 0,
}
  claim if @twin is some(twin) { twin.is_in_step_with(@city) }

pub fn World.new() -> World {
  var city = City(first_plan, people.commuters())
  for _ in 0..opening_time { city.drive() }
  World { city, survey: Survey() }
}

// `plan` has the roads as the person wants them, and `chosen` is who they want to reconsider. The
// city takes up both when night falls.
pub fn World.advance(edit self, seconds: F64, speed: Speed, plan: Plan, chosen: Who) {
  claim if old @city.night is none and @city.night is not none {
    identical(@city.plan, plan)
  } else {
    identical(@city.plan, old @city.plan)
  }

  // The choice is taken as night falls, and each driver of either city goes by it until morning.
  claim if old @city.night is none and @city.night is not none {
    @story.latest_who() == chosen
  } else {
    identical(@story, old @story)
  }

  claim before Night.visit_next(who: who) { who == old @story.latest_who() }

  if speed is :paused { return }
  if @is_waiting_for_twin() and edit @twin is some(twin) {
    twin.catch_up((seconds * catch_up_ticks_per_second).ceil().to_int_clamped())
  } else if @city.night is none {
    @drive(seconds * speed.ticks_per_second)
    if @city.morning.is_over() and not @is_waiting_for_twin() { @begin_night(plan, chosen) }
  } else if @story.latest_who() is :everyone {
    @sleep(seconds * busy_nights_per_second)
  } else {
    @sleep(seconds * speed.nights_per_second)
  }
}

// Nightfall is the slowest step, so the city and its twin never take it in the same call.
fn World.is_waiting_for_twin(self) -> Bool {
  has_finished_morning = @city.night is not none or @city.morning.is_over()
  has_finished_morning and @twin is some(twin) and twin.city.night is none
}

fn World.drive(edit self, ticks: F64) {
  @owed_ticks += ticks
  while @owed_ticks >= 1 and not @city.morning.is_over() {
    @tick()
    @owed_ticks -= 1
  }

  if @city.morning.is_over() { @owed_ticks = 0 }
}

pub fn World.is_too_early(self) -> Bool {
  @city.morning.now < opening_time and not @city.morning.is_over()
}

pub fn World.tick(edit self) {
  require @city.night is none and not @city.morning.is_over()

  @city.drive()
  if edit @twin is some(twin) { twin.drive() }
}

fn World.begin_night(edit self, plan: Plan, chosen: Who) {
  proved require @city.night is none
  proved require if @twin is some(twin) { twin.census?.day == @city.day }

  @survey.add(Census.of(@city), @twin?.census)
  @notebook.note_morning(@survey, @lesson())
  if not plan.changes_since(@city.plan).is_empty() { @note_roadworks(plan) }
  @story.add_night(chosen)
  @city.begin_night(plan)
}

// A change either joins the experiment of the night before, or begins one, with a twin and a line
// of its own.
fn World.note_roadworks(edit self, plan: Plan) {
  proved require @city.night is none

  joins_a_run = @survey.is_in_a_run_of_changes()
  if not joins_a_run { @twin = Twin.of(@city) }
  twin = @twin else panic("a run of changes has a twin")
  so_far = net_change.describe(plan.changes_since(twin.city.plan))
  @notebook.note_roadworks(@city.day, so_far, joins_a_run)
  @story.works.push(Works.between(@city.day, @city.plan, plan))
}

// The twin's night may have begun before the city's or after it, but they go by the same choice.
fn World.sleep(edit self, nights: F64) {
  who = @story.latest_who()
  for _ in 0..(nights * F64(@city.drivers.size)).ceil().to_int_clamped() {
    if @city.night is none { return }
    @city.pass_night(who)
    if edit @twin is some(twin) { twin.pass_night(who) }
  }
}

// The roads that the cars were last driving on. Tonight's changes open in the morning.
pub fn World.open_roads(self) -> read Plan {
  if @city.night is not none and @survey.latest is some(today) { today.plan } else { @city.plan }
}

// What the card says of the latest morning.
pub fn World.lesson(self) -> Lesson { Lesson.of(@survey, @story) }

// The time that the picture shows, in ticks. It runs smoothly from the last tick to the next.
pub fn World.now(self) -> F32 { F32(F64(@city.morning.now - 1) + @owed_ticks) }
