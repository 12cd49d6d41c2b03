// A contest guess that's outside the 24 hours from its cutoff is refused.
import server/scenarios { set_disk_fault }
import ./contest_helpers { is_in }
import ./helpers { register, send, with_server }

with scenarios

test "a guess that can't be right is refused at once, even if the disk fails or hangs" {
  with_server(() => {
    _ = register("ann")
    _ = send("ann", "contest")
    set_disk_fault(each(:full, :slow(10m)), optional: true)
    expect send("ann", "4 16:15").starts_with("That can't be right")

    set_disk_fault(:ok)
    expect is_in(send("ann", "16:15"))
  })
}
