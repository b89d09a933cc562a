// Says which locale in a chain would supply each message.

import ./tags { Locale }

// Each locale's messages, by their ids. A Message can be any type, since only the ids are read. A
// locale with no catalog has no messages.
pub type Catalogs<Message> = Map<Locale, Map<Text, Message>>

// The supplier is none if no locale in the chain has the message.
pub data Source { id: Text, supplier: Locale? }

pub fn supplier<Message>(chain: [Locale], id: Str, catalogs: Catalogs<Message>) -> Locale? {
  chain.first_where(locale => catalogs.get(locale) is some(catalog) and catalog.has(id))
}

pub fn report<Message>(chain: [Locale], ids: [Text], catalogs: Catalogs<Message>) -> List<Source> {
  ids.map(id => Source { id, supplier: supplier(chain, id, catalogs) })
}
