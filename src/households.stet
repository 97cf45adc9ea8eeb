// A household, and the numbers that it can be reached at.
//
// In this program, a *number* is always a phone on one gateway, and a *phone* is the same whichever
// gateway reaches it. Tries and drops are counted by number. Whether the household has a notice,
// and what RETRY clears, go by phone.
import json { Json }
import ./ids { Id }
import ./templates { Details, Languages }

// Only the international form is allowed, so that two phones can be compared by their text.
pub type Phone = Text where is_phone(it), "must be + and then 8 to 15 digits"

fn is_phone(text: Str) -> Bool {
  digits = text.strip_prefix("+") else return false
  8 <= digits.size <= 15 and not digits.starts_with("0") and digits.bytes.all(c => c.is_digit())
}

pub data Number is Json { phone: Phone, gateway: Id, approved: Bool }

// In order of preference.
pub type Numbers = List<Number> where it.size <= 10, "can't have more than 10 numbers"

pub data Household { languages: Languages, details: Details, numbers: Numbers }

// A number as a notice holds it. Only approved ones get that far.
pub data Contact { phone: Phone, gateway: Id }

pub fn Household.contacts(self) -> List<Contact> {
  // It has each approved number with its own gateway, and no other.
  claim every contact in result { @approves(contact.phone, contact.gateway) }
  claim every number in @numbers {
    if number.approved {
      result.has(Contact { phone: number.phone, gateway: number.gateway })
    }
  }

  // They're in the order that staff gave.
  claim result.map(contact => contact.phone)
    == @numbers.filter(number => number.approved).map(number => number.phone)

  @numbers
    .filter(number => number.approved)
    .map(number => Contact { phone: number.phone, gateway: number.gateway })
}

pub spec fn Household.approves(self, phone: Phone, gateway: Id) -> Bool {
  any number in @numbers {
    number.approved and number.phone == phone and number.gateway == gateway
  }
}
