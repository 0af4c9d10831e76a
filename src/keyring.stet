// The players' keys. They're kept apart from the roster, which replies are built from.
import sha256
import shared_state { Table, Visitor }
import ./grain { PlayerId }

pub type Keyring { keys: Table<PlayerId, Text> = Table() }

pub spec fn Keyring.key_of(self, id: PlayerId) -> Text? { @keys.get(id) }

pub fn Keyring.new() -> Keyring { Keyring {} }

pub fn Keyring.visit_tables(edit self, edit visitor: Visitor) { @keys.visit(edit visitor) }

pub fn Keyring.add(edit self, id: PlayerId, key: Str) { @keys.put(id, key) }

pub fn Keyring.remove(edit self, id: PlayerId) { @keys.remove(id) }

pub fn Keyring.matches(self, id: PlayerId, guess: Str) -> Bool {
  claim result == (@key_of(id) == guess)

  @keys.get(id) is some(key) and sha256.constant_time_eq(key, guess)
}
