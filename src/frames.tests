import ./hex
import ./placement { Placement }
import ./run { Run }

fn frame_at(cycle: Int, listing: Str, letters: Str) -> Text {
  loaded = program.load(hex.parse(listing))
  var current = Run.new(loaded, Placement.read(letters) else panic("it's valid"), none)
  var events = List<Event>()
  for _ in 0..cycle { events = current.step() }
  Layout.new(loaded).frame(current.machine, events).trim_end()
}

test "a frame shows both streams, and what passed between them" {
  tiny = "01100005 10110001 21100008 00000000"
  expect frame_at(3, tiny, ".A.M") == """
    cycle 3
      registers (all zero)
      4 M  │                                        │
      3 .  ↑ 0 set r1, 5         done r1=5          │
      2 A  │                                        │
      1 .  ↑ 1 add r1, r1, r1    ready              │                        takes r1=5, cancels r1=5
      fetcher  fetches 1
    """

  expect frame_at(6, tiny, ".A.M") == """
    cycle 6
      registers (r1=5)  sends r0=0 r1=5 turn
      4 M  ↑ 1 add r1, r1, r1    done r1=10         ↓ r0=0 r1=10 turn        replaces r1=5 with 10
      3 .  │                                        │
      2 A  ↑ 2 store r1, [r0+8]  needs r0 turn      ↓ r1=10
      1 .  │                                        │
      fetcher
    """
}

test "a wrong guess is seen to flush the instruction behind the branch" {
  skip = "31000002 01100005"  // jeq r0, r0, 2; set r1, 5
  expect frame_at(2, skip, "MA").contains("↓ r0=0 goto 2            takes r0=0, executes")
  expect frame_at(3, skip, "MA") == """
    cycle 3
      registers (all zero)  retires 0
      2 A  │                                     │
      1 M  │                                     ↓ r0=0 goto 2            flushes 1
      fetcher  fetches 1
    """
  expect frame_at(4, skip, "MA").ends_with("fetcher  starts again from 2")
}
