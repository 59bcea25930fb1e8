// Keeps the open case in this browser, from opening it to erasing it. Every change is saved through
// this file, including those in edits.stet.
import json { Json }
import page { StorageArea }
import storage
import ./rules/case { Case }
import ./rules/removal { Removal, loses_only }

// `opening` is new each time a case is opened, so that a half-filled form can't outlive its case.
data Saved { case: Case? = none, opening: Int = 0 }
Saved is Json

const case_key = "appeal"

var area = bring_forward()
live store = storage.slot(case_key, Saved {}, area: @area)

pub live has_case = @store.value.case is not none
pub live case = @store.value.case else Case {}
pub live opening = @store.value.opening
pub live is_unreadable = @store.is_unreadable

pub fn new_id() -> Int { Random.below(1 << 50) }

// Every change that loses nothing is saved here. app.stet claims that only three other functions
// write to storage: remove, erase and bring_forward.
fn save<E>(make_change: pure fn(edit Saved) fails E) fails E {
  @store.change(saved => saved.apply(make_change))
}

fn Saved.apply<E>(edit self, make_change: pure fn(edit Saved) fails E) fails E {
  // No evidence is lost. That's proved of each change that the page makes, including any new one.
  claim loses_only(none, (old self).case, @case)

  make_change(edit self)
}

pub fn open(case: Case) {
  fresh = Saved { case, opening: new_id() }
  save(saved => saved.open(fresh))
}

// A case that's already open, perhaps from another tab, is never replaced.
fn Saved.open(edit self, fresh: Saved) {
  claim identical(self, if (old self).case is none { fresh } else { old self })

  if @case is none { self = fresh }
}

// The change is dropped if another tab has just put a different case in this one's place.
pub fn change<E>(make_change: pure fn(edit Case) fails E) fails E {
  shown = @opening
  save(saved => {
    if saved.opening == shown and edit saved.case is some(case) { make_change(edit case) }
  })
}

// `opening` is the one that was shown when the adviser was asked.
pub fn remove(opening: Int, removal: Removal) {
  @store.change(saved => saved.remove(opening, removal))
}

fn Saved.remove(edit self, opening: Int, removal: Removal) {
  claim loses_only(removal, (old self).case, @case)
  claim if (old self).opening != opening { identical(self, old self) }

  if @opening != opening { return }
  if edit @case is some(case) {
    match removal {
      :statement(id) => case.evidence.remove_statement(id)
      :document(id) => case.evidence.remove_document(id)
    }
  }
}

// This is the only way to close a case, so that its spare copies always go with it.
pub fn erase(erased_opening: Int) {
  @store.change(saved => saved.erase(erased_opening))
  for place in [StorageArea.unsent, :local] {
    for key in spare_keys(place) { _ = Storage.set(place, key, none) }
  }

  // An earlier release may have saved since. A copy of this case goes, and any other case opens.
  if saved_in(:local)?.opening == erased_opening { _ = Storage.set(:local, case_key, none) }

  // `area` needn't change, since the slot reads it only once. A slot in :unsent hears of a case
  // that's moved there. One in :local goes on saving there, and the next page load moves that.
  _ = bring_forward()
}

fn Saved.erase(edit self, opening: Int) {
  claim identical(self, if (old self).opening == opening { Saved {} } else { old self })

  if @opening == opening { self = Saved {} }
}

// Only :unsent outlasts a crash, and earlier releases used :local. This moves what they left there,
// unless a case is already open, and gives the area that has the case. If a crash undoes the move,
// it's made again, and the newer text that :unsent then puts back replaces it.
fn bring_forward() -> StorageArea {
  // The old text goes only once it's been stored again, so a full storage loses nothing.
  claim before Storage.set(from, key, value) {
    if from == :local or value is none { Storage.set(:unsent, key, _) returned true }
  }

  is_vacant = saved_in(:unsent) is some(saved) and saved.case is none
  if not is_vacant { return :unsent }

  for key in [case_key] + spare_keys(:local) {
    text = Storage.get(:local, key) else continue
    if Storage.set(:unsent, key, text) { _ = Storage.set(:local, key, none) }
  }

  if Storage.get(:local, case_key) is none { :unsent } else { :local }
}

// It's none if the text can't be read.
fn saved_in(area: StorageArea) -> Saved? {
  json.try_decode<Saved>(Storage.get(area, case_key) else return Saved {})
}

// The slot keeps spare copies of text that it couldn't read, and those are just as private.
fn spare_keys(area: StorageArea) -> List<Text> {
  Storage.keys(area).filter(key => key.starts_with("{case_key}."))
}
