// Who does what to whom: the roles that tags may have, and the orders that a language may put them
// in.
import json { Json }

pub type Role = subject | verb | object | other
pub Role is Json

// A translation's tags, by their roles. All four are empty if it has no roles.
pub data Parts {
  subject: List<Int> = [],
  verb: List<Int> = [],
  object: List<Int> = [],
  other: List<Int> = [],
}

pub fn Parts.of(self, role: Role) -> read List<Int> {
  match role {
    :subject => @subject
    :verb => @verb
    :object => @object
    :other => @other
  }
}

// Each role once, as a phrase says them.
pub type Order = List<Role>

pub spec fn is_order(order: [Role]) -> Bool {
  order.size == 4 and every role: Role { order.has(role) }
}

pub const all_orders: List<Order> = [
  [:subject, :verb, :object, :other],
  [:subject, :verb, :other, :object],
  [:subject, :object, :verb, :other],
  [:subject, :object, :other, :verb],
  [:subject, :other, :verb, :object],
  [:subject, :other, :object, :verb],
  [:verb, :subject, :object, :other],
  [:verb, :subject, :other, :object],
  [:verb, :object, :subject, :other],
  [:verb, :object, :other, :subject],
  [:verb, :other, :subject, :object],
  [:verb, :other, :object, :subject],
  [:object, :subject, :verb, :other],
  [:object, :subject, :other, :verb],
  [:object, :verb, :subject, :other],
  [:object, :verb, :other, :subject],
  [:object, :other, :subject, :verb],
  [:object, :other, :verb, :subject],
  [:other, :subject, :verb, :object],
  [:other, :subject, :object, :verb],
  [:other, :verb, :subject, :object],
  [:other, :verb, :object, :subject],
  [:other, :object, :subject, :verb],
  [:other, :object, :verb, :subject],
]

pub proof fn lists_all_orders() {
  claim every order: Order { all_orders.has(order) == is_order(order) }
}

// What a puzzle with roles has besides its pieces and tags.
pub data Grammar {
  // For each piece of each phrase, whether a word begins with it.
  starts_word: List<List<Bool>>,
  // For each translation.
  parts: List<Parts>,
  has_free_order: Bool = false,
}

pub fn Grammar.uses(self, role: Role) -> Bool { @parts.any(parts => not parts.of(role).is_empty()) }

pub fn Grammar.in_use(self, order: [Role]) -> List<Role> { order.filter(role => @uses(role)) }
