// Opens the hole and the link that are in the page's address, and goes to others.
import router
import worker
import ./architect
import ./camera
import ./course { Hole }
import ./creatures
import ./game
import ./link { Link }

pub live hole: Hole = Hole.of(router.query("hole")?.to_int() else 1) else 1
live asked: Link = link.read(router.query("hole"), router.query("watch"), router.query("rival"))

task open_hole {
  restart on @hole, @asked

  number = @hole
  game.leave_hole()
  camera.arrive_at(number)
  found = await worker.run(() => architect.lay_out(number)) else architect.lay_out(number)
  laid = found else panic("every hole has a layout, as slow/every_hole.stet checks")
  creatures.settle_on(laid)
  game.begin(laid, @asked)
}

pub fn go_to(number: Int) {
  if Hole.of(number) is some(next) { router.push("?hole={next}") }
}

pub fn play_against() {
  if @asked is :watch(shared) { router.push(shared.rival_address(@hole)) }
}
