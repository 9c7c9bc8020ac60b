// What a tab keeps through a reload, which is its link and the notebook's set-aside lines.
import json { Json }
import storage
import ../notebook { Line }
import ./address

// `code` is what the address had, which tells a reload from another link.
data Kept { code: Text = "", set_aside: List<Line> = [] }
Kept is Json

live stored = storage.slot("notebook", Kept {}, area: :session, shows_notice: false)

// This works even in a browser that won't store it.
var current = Kept {}

pub live code = @current.code
pub live set_aside = @current.set_aside
pub live is_storage_refused = @stored.has_failed

pub fn load() { @current = @stored.value }

pub fn set(take new_code: Text, take lines: List<Line>) {
  @current = Kept { code: new_code, set_aside: lines }
  @stored.set(@current)
  address.show_kept_link()
}

pub fn set_code(take new_code: Text) { set(new_code, @set_aside) }

pub fn clear_set_aside() { set(@code, []) }
