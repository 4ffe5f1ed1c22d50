// The state of the sign that's being bent, and everything that changes it.
import router
import storage
import extra/undo
import ./advice { RefusedOnBoard }
import ./bill { Bill, Rating, price_of }
import ./geometry { Point, line }
import ./hint { hint_for }
import ./jumps { is_mid_jump }
import ./master
import ./moves
import ./pictures { Picture }
import ./saved { Job, Jobs }
import ./sign
import ./tube { Tube }

live opened = sign.from_address(
  router.query("sign") else "",
  router.query("words") else "",
  router.query("drawn"),
)

live asked_for = @opened.0
pub live link_problem = @opened.1

// This trails the address, so that it changes at the same moment as the tube.
pub var chosen = @asked_for

live jobs = storage.slot("jobs", Jobs {}, from_text: saved.read_jobs, on.outside_change: load())
live job = job_for(@chosen.key)

pub live masters_tube = @chosen.masters_tube
pub live masters_price = price_of(@masters_tube)

pub live best = @job.score(@chosen.design, @masters_price)

pub var work = Tube(@chosen.design)
pub live price = Bill(@work.stretches).total()
pub var history = undo.History<Tube>.new()
pub var refused: RefusedOnBoard? = none

// If this is on, the next move goes behind even along an unlit stroke.
pub var stays_behind = false

pub var is_master_stumped = false

task follow_address {
  restart on @asked_for

  @chosen = @asked_for
  load()
}

// Takes up the saved tube, if it isn't the one in hand, with a step of Undo for each lit stretch
// and each jump.
fn load() {
  restored = saved.restore(@job.stops, @chosen.design)
  if restored == @work { return }
  @history.clear()
  for count in 0..restored.stretches.size {
    if not is_mid_jump(restored, count) { @history.record(restored.cut_to(count)) }
  }

  @work = restored
  clear_marks()
}

// Changes the chosen sign's saved job. If another tab saves meanwhile, the change is made again on
// top of that, so it can't read a var.
fn change_job(make_change: fn(edit Job)) {
  key = @chosen.key
  @jobs.change(it => make_change(edit it.by_key.get_or_insert(key, Job {})))
}

// Forgets a sign's tubes, so that not even Undo can bring one back.
pub fn forget(key: Str) {
  @jobs.change(it => _ = it.by_key.swap_remove(key))
  if key != @chosen.key { return }
  load()
  @history.clear()
}

// These are worked out as the page is built, so that the shelf's stars don't wait for the master.
const masters_picture_prices = Picture.all.map(it => master.price_for(it.design()))

pub fn stars_for(picture: Picture) -> Rating? {
  job_for(picture.title).score(picture.design(), masters_picture_prices[Int(picture)])?.stars
}

pub fn job_for(key: Str) -> Job { @jobs.value.by_key.get(key) else Job {} }

// Takes the tube to `target`, or else shows why it can't go there.
pub fn go_to(target: Point) {
  if @work.is_finished() or target == @work.tip() { return }
  next = moves.reach(@work, target, stays_behind: @stays_behind) catch reason {
    @refused = RefusedOnBoard { attempt: line(@work.tip(), target), reason }
    return
  }

  change_to(next)
}

// Has the master bend one more stretch of the player's tube.
pub fn take_hint() {
  if @work.is_finished() { return }
  @refused = none

  // A search can take seconds, and one that has failed would fail again until the tube changes.
  if @is_master_stumped { return }
  earlier_route = @job.route(@chosen.design)
  hint = hint_for(@work, [@masters_tube, earlier_route]) else {
    @is_master_stumped = true
    return
  }

  if hint.route != earlier_route { change_job(it => it.note_route(hint.route)) }
  change_to(hint.next)
}

pub fn start_over() { change_to(@work.cut_to(0)) }

pub fn bring_back_best() {
  if @best?.tube is some(tube) { change_to(tube) }
}

pub fn toggle_behind() { @stays_behind = not @stays_behind }

pub fn step_back() {
  @history.undo(edit @work)
  after_change()
}

pub fn step_forward() {
  @history.redo(edit @work)
  after_change()
}

fn change_to(take next: Tube) {
  @history.record(replace(edit @work, next))
  after_change()
}

fn after_change() {
  clear_marks()
  tube = @work
  change_job(it => it.note(tube))
}

fn clear_marks() {
  @refused = none
  @stays_behind = false
  @is_master_stumped = false
}
