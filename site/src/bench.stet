// The state of the sign that's being bent, and everything that changes it.
import router
import extra/undo
import ./advice { Refused }
import ./bill { Bill }
import ./geometry { Point, line }
import ./master
import ./moves
import ./sign
import ./tube { Tube }

live asked_for = sign.from_address(router.query("sign") else "", router.query("words") else "")

// This trails the address, so that it changes at the same moment as the tube.
pub var chosen = @asked_for

// The master's own tube for this design, and its price.
pub live model = master.finish(Tube(@chosen.design))
pub live par = @model.map(it => Bill(it.stretches).total())

pub var work = Tube(@chosen.design)
pub live price = Bill(@work.stretches).total()
pub var history = undo.History<Tube>.new()
pub var refused: Refused? = none

// If this is on, the next move goes behind even along an unlit stroke.
pub var stays_behind = false

// The route that hints are taken from, for as long as the player keeps to it.
var hinted_route: Tube? = none
pub var is_master_stumped = false

task follow_address {
  restart on @asked_for

  @chosen = @asked_for
  @work = Tube(@chosen.design)
  @history.clear()
  after_change()
}

// Takes the tube to `target`, or else shows why it can't go there.
pub fn go_to(target: Point) {
  if @work.is_finished() or target == @work.tip() { return }
  next = moves.reach(@work, target, stays_behind: @stays_behind) catch reason {
    @refused = Refused { attempt: line(@work.tip(), target), reason }
    return
  }

  change_to(next)
}

// Has the master bend one more stretch of the player's tube.
pub fn take_hint() {
  if @work.is_finished() { return }
  done = @work.stretches.size
  known = [@model, @hinted_route].filter_map(it => it).first_where(it => it.cut_to(done) == @work)
  route = known else master.finish(@work) else {
    @refused = none
    @is_master_stumped = true
    return
  }

  change_to(route.cut_to(done + 1))
  @hinted_route = route
}

pub fn start_over() { change_to(@work.cut_to(0)) }

pub fn toggle_behind() { @stays_behind = not @stays_behind }

pub fn step_back() {
  @history.undo(edit @work)
  after_change()
}

pub fn step_forward() {
  @history.redo(edit @work)
  after_change()
}

fn change_to(take next: Tube) {
  @history.record(replace(edit @work, next))
  after_change()
}

fn after_change() {
  @refused = none
  @stays_behind = false
  @is_master_stumped = false
}
