// One notice on its way to a household, and the rules for changing it. Nothing here waits or reads
// the clock, and other modules can't write a notice's fields.
import server/store
import ./households { Contact }
import ./ids { Id }
import ./templates { Details }

// What staff asked for.
pub data Order { household: Id, template: Id, appointment: Moment, details: Details }

pub type Notice {
  pub readonly order: Order,
  pub readonly text: Text,
  pub readonly contacts: List<Contact>,  // The household's approved numbers.
} where not text.is_empty()

pub Notice is store.Row

pub fn Notice.new(order: Order, text: Str, contacts: [Contact]) -> Notice {
  require not text.is_empty()

  Notice { order, text, contacts }
}
