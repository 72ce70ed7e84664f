fn plain(group: Int, mode: Int) -> Access {
  Access {
    owner: 0,
    group,
    for_owner: Rights.of(mode >> 6),
    for_group: Rights.of(mode >> 3),
    for_others: Rights.of(mode),
  }
}

test "a mode is kept in its own group, and in another only what everyone had is left" {
  (limit, in_same, in_other) =
    each((0o640, 0o640, 0o600), (0o604, 0o604, 0o600), (0o664, 0o664, 0o644), (0o400, 0o600, 0o600))
  expect plain(7, 0o666).narrowed_to(plain(7, limit)).mode() == in_same
  expect plain(8, 0o666).narrowed_to(plain(7, limit)).mode() == in_other
}

test "an ACL's mask isn't taken for its group's rights" {
  grants: List<Grant> = [
    Grant { to: :user(9), rights: Rights.of(4) },
    Grant { to: :own_group, rights: Rights {} },
  ]
  limit = Access { ..plain(7, each(0o640, 0o644)), grants }
  expect plain(7, 0o644).narrowed_to(limit).mode() == 0o600
  expect Access { ..plain(7, 0o644), grants }.narrowed_to(limit) == limit
}

test "an ACL is read, unless it's in an unknown format" {
  reader: List<u8> = [2, 0, 0, 0, 1, 0, 6, 0, 255, 255, 255, 255, 2, 0, 4, 0, 9, 0, 0, 0]
  expect grants_in(reader) == [Grant { to: :user(9), rights: Rights { can_read: true } }]
  expect grants_in([]) == []
  expect grants_in(reader[..19]) is none and grants_in(reader[4..]) is none
}
