// Says which locale in a chain would supply each message.

import ./tags { Locale }

// Each locale's messages, by their ids. A Message can be any type, since only the ids are read. A
// locale with no catalog has no messages.
pub type Catalogs<Message> = Map<Locale, Map<Text, Message>>

// The supplier is none if no locale in the chain has the message.
pub data Source { id: Text, supplier: Locale? }

pub fn supplier<Message>(chain: [Locale], id: Str, catalogs: Catalogs<Message>) -> Locale? {
  claim is_supplier(result, chain, id, catalogs)

  chain.first_where(locale => can_supply(locale, id, catalogs))
}

pub fn can_supply<Message>(locale: Locale, id: Str, catalogs: Catalogs<Message>) -> Bool {
  catalogs.get(locale) is some(catalog) and catalog.has(id)
}

pub fn report<Message>(chain: [Locale], ids: [Text], catalogs: Catalogs<Message>) -> List<Source> {
  ids.map(id => Source { id, supplier: supplier(chain, id, catalogs) })
}

// Whether the answer is the first locale in the chain that has the message, or none if none has.
pub spec fn is_supplier<Message>(
  answer: Locale?,
  chain: [Locale],
  id: Str,
  catalogs: Catalogs<Message>,
) -> Bool {
  match answer {
    some(found) => has_message(catalogs, found, id) and any at in 0..chain.size {
      chain[at] == found
        and every earlier in 0..at { not has_message(catalogs, chain[earlier], id) }
    }
    none => every locale in chain { not has_message(catalogs, locale, id) }
  }
}

spec fn has_message<Message>(catalogs: Catalogs<Message>, locale: Locale, id: Str) -> Bool {
  catalogs.has(locale) and catalogs[locale].has(id)
}
