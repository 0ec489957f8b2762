// The scene in which Ann is erased, and Bob has to be left as he was.
import server/scenarios { Peers }
import /src/main { with_services }
import ./acts { happen, join, move }
import ./commands { synced }
import ./data_folder { folder_has }
import ./fakes { Entry, World }

with scenarios
with Peers = World.new()

pub const ann_before = "ann@example.com"
pub const ann_after = "ann@example.org"

pub const erasure_lines: List<Text> = [
  "landing: remove ann@example.org",
  "mailer: remove ann@example.org",
  "landing: erase ann@example.com",
  "landing: erase ann@example.org",
  "mailer: erase ann@example.com",
  "mailer: erase ann@example.org",
  "data: erase ann@example.com",
  "data: erase ann@example.org",
]

// What a list may hold in the end.
pub const bob_alone = "bob@example.com:news"
pub const ann_for_tips = "ann@example.org:tips bob@example.com:news"

pub fn is_clean() -> Bool { not folder_has("ann@example") and not folder_has("Ann Lee") }

pub fn has_only_bob() -> Bool {
  ["landing", "mailer"].all(side => Peers.contacts(side) == "bob@example.com")
}

// Ann has joined, been welcomed and moved, and Bob has joined. Each scene is tried with services
// that go on showing an erased address's events, and with ones that don't.
pub fn with_ann_and_bob(scene: fn()) {
  hides_erased = each(false, true)
  with_services(() => {
    if hides_erased { Peers.hide_erased_events() }

    form = Entry { address: "Ann@Example.com", kind: "signed_up", topics: ["news", "offers"] }
    happen("landing", Entry { ..form, name: "Ann Lee" })
    happen("landing", Entry { ..form, kind: "confirmed", signup_seq: 1 })
    _ = synced()
    move("landing", "Ann@Example.com", ann_after)
    join("bob@example.com")
    _ = synced()
    expect Peers.welcomed == [ann_before, "bob@example.com"] and not is_clean()
    scene()
  })
}
