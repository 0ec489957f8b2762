// Keeps anyone from being welcomed twice. A mark is put on the disk before each welcome is sent, so
// a crash or a lost reply can cost a welcome, but can't repeat one.
import codec
import io
import sha256
import ./erasure
import ./event { Address }
import ./people { Contact, Person }
import ./services { Delivery, Services }

// Each mark is an empty file in the folder.
pub type Marks { folder: Path, names: Set<Text> }

pub fn load(data: Path) -> Marks {
  folder: Path = "{data}/welcomes"
  names = io.list_names(folder) catch io.Error { reason: :missing, .. } { [] }
  Marks { folder, names: Set.of(names) }
}

// An address may be too long for a file's name, or have a slash in it.
fn mark_name(address: Address) -> Text { codec.hex(sha256.sha256(Text(address))) }

pub fn Marks.has(self, address: Address) -> Bool { @names.has(mark_name(address)) }

fn Marks.add(edit self, address: Address) {
  claim if succeeds { @has(address) }

  name = mark_name(address)
  io.make_private_folders(@folder)
  io.save_new("{@folder}/{name}", "")
  @names.add(name)
}

fn Marks.withdraw(edit self, address: Address) {
  name = mark_name(address)
  io.remove("{@folder}/{name}")
  _ = @names.swap_remove(name)
}

// `founders` were known to the mailer before the first run, or were erased after a welcome.
pub fn is_newcomer(person: Person, marks: Marks, founders: Set<Address>) -> Bool {
  // A welcome at any of a person's addresses is their only one.
  claim if result {
    every address in person.addresses {
      not marks.has(address) and not founders.has(address) and not founders.has(address.masked())
    }
  }

  claim if result {
    every event in person.history { event.kind is not :welcomed }
  }

  not person.addresses.any(address => marks.has(address) or founders.has(address))
    and not person.addresses.any(address => founders.has(address.masked()))
    and not person.history.any(event => event.kind is :welcomed)
    // The folder that erased them may have welcomed them too.
    and not erasure.was_made_elsewhere(person.history)
}

pub fn send(services: Services, edit marks: Marks, contact: Contact) -> Delivery {
  // A welcome is asked for once, and only after its mark is saved.
  claim before Services.welcome(_, welcomed) {
    welcomed == contact and io.save_new returned _ and Services.welcome never called
  }

  claim before Services.welcome(_, welcomed) { Marks.add(_, welcomed.address) returned _ }

  // The mark stays, unless it's certain that nothing was sent.
  claim before io.remove(_, _) {
    last Services.welcome returned delivery and delivery is :changed | :refused(_)
  }

  claim if succeeds and result is :sent | :in_doubt(_) { marks.has(contact.address) }

  // Nobody else's mark is lost.
  claim every name in (old marks).names {
    marks.names.has(name) or name == mark_name(contact.address)
  }

  marks.add(contact.address)
  delivery = services.welcome(contact)
  if delivery is :changed | :refused(_) { marks.withdraw(contact.address) }
  delivery
}
