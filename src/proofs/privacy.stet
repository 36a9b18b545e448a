part of shortlist

// Whatever becomes of someone else's shortlist, this user gets the same replies about their own.
// Nothing calls this, which is proved for all of its arguments.
pub fn others_make_no_difference(
  user: User,
  db: State,
  owner_id: Text,
  theirs: Shortlist,
  load_id: Text,
  is_starred: Bool,
) -> ProofOnly<Bool> fails nothing {
  claim result

  if owner_id == user.id { return proof_only(true) }
  var changed = copy db
  changed.shortlists.put(owner_id, Private(owner_id, theirs))
  before = outcome(() => replies(user, copy db, load_id, is_starred))
  after = outcome(() => replies(user, copy changed, load_id, is_starred))
  proof_only(identical(before, after))
}

// Returns the user's shortlist, before and after they change it.
fn replies(
  user: User,
  take db: State,
  load_id: Text,
  is_starred: Bool,
) -> (List<Text>, List<Text>) {
  was = mine(user, db)

  // allow(lost-edit): Only the replies are wanted.
  set(user, edit db, load_id, is_starred)
  (was, mine(user, db))
}

type Outcome<T, E> = replied(T) | refused(E)

fn outcome<T, E>(call: fn() -> T fails E) -> Outcome<T, E> {
  :replied(call() catch refusal { return :refused(refusal) })
}
