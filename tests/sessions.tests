// The ways in which a made-up site can write a session id into its links.

import xxh

pub type Session =
  | no_id
  | in_query
  | after_semicolon
  | in_top_folder
  | in_last_folder
  | two_ids
  // This one is given out by several pages in a row.
  | from_clock
  | for_each_link
  | as_name
  | as_name_with_changing_value
  | as_bare_name
  | as_bare_name_after_semicolon
  | as_hex_name

// Returns a link with an id in it, as the link numbered `at` on the page that was `served` so far
// into the crawl.
pub fn Session.add_to(self, link: Str, served: Int, at: Int = 0) -> Text {
  path = link.cut('?').0
  query = link[path.size..]
  before_id = "{link}{if query == "" { "?" } else { "&" }}"
  match self {
    :no_id => link
    :in_query => "{before_id}sid=x{served}"
    :after_semicolon => "{path};sid={served}{query}"
    :in_top_folder => "/(S({served})){link}"
    :in_last_folder => "{path}/(S({served}))/{query}"
    :two_ids => "{before_id}sid={served}&at={served}"
    :from_clock => "{before_id}sid={served / 3}"
    :for_each_link => "{before_id}sid={served}-{at}"
    :as_name => "{before_id}x{served}=1"
    :as_name_with_changing_value => "{before_id}x{served}={served % 2}"
    :as_bare_name => "{before_id}sid{served}"
    :as_bare_name_after_semicolon => "{path};{served}{query}"
    :as_hex_name => "{path}?{xxh.xxh64("{served}").hex(16)}=1&{query.trim_prefix("?")}"
  }
}
