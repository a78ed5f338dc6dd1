// Remembers which addresses have yielded new material, and which of them may only be copies.

import ./ledger { Id }

pub type Yields {
  // The pages that had new material, or led to some.
  credited: Set<Id> = Set(),
  // The same, for files that other files embed, such as a frame in a frame.
  new_files: Set<Id> = Set(),
  // The pages that may be the same as an earlier one. One of them may be credited in place of its
  // original.
  copies: Set<Id> = Set(),
  // The addresses that were found before their site was one of the crawl's.
  adopted: Set<Id> = Set(),
}

pub fn Yields.new() -> Yields { Yields {} }

pub fn Yields.credit(edit self, page: Id) { @credited.add(page) }

pub fn Yields.is_credited(self, page: Id) -> Bool { @credited.has(page) }

pub fn Yields.note_new_file(edit self, file: Id) { @new_files.add(file) }

pub fn Yields.note_copy(edit self, page: Id) { @copies.add(page) }

pub fn Yields.is_copy(self, page: Id) -> Bool { @copies.has(page) }

// Notes that a page is no copy after all, and returns whether it had been taken for one.
pub fn Yields.tell_apart(edit self, page: Id) -> Bool { @copies.swap_remove(page) }

pub fn Yields.adopt(edit self, id: Id) { @adopted.add(id) }

pub fn Yields.is_adopted(self, id: Id) -> Bool { @adopted.has(id) }

pub fn Yields.has_yielded(self, id: Id) -> Bool { @credited.has(id) or @new_files.has(id) }

pub fn Yields.is_original(self, id: Id) -> Bool { @has_yielded(id) and not @copies.has(id) }
