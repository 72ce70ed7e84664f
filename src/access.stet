// Who may do what with a file or a folder, by its own mode, group and POSIX ACL.
import file_details
import io
import system { OpenFile }
import unix { FileInfo }

pub const acl_attribute = "system.posix_acl_access"

pub data Rights { can_read: Bool = false, can_write: Bool = false, can_run: Bool = false }

fn Rights.of(bits: Int) -> Rights {
  Rights { can_read: (bits & 4) != 0, can_write: (bits & 2) != 0, can_run: (bits & 1) != 0 }
}

fn Rights.bits(self) -> Int { 4 * Int(@can_read) + 2 * Int(@can_write) + Int(@can_run) }

fn Rights.at_most(self, limit: Rights) -> Rights {
  Rights {
    can_read: @can_read and limit.can_read,
    can_write: @can_write and limit.can_write,
    can_run: @can_run and limit.can_run,
  }
}

pub type Grantee = user(Int) | own_group | group(Int)

pub data Grant { to: Grantee, rights: Rights }

// `acl` is as the disk has it, and `grants` are those of its entries that the mode doesn't show.
// With an ACL, `for_group` is the mask: the most that any grant can give.
pub data Access {
  owner: Int,
  group: Int,
  for_owner: Rights,
  for_group: Rights,
  for_others: Rights,
  special_bits: Int = 0,
  grants: List<Grant> = [],
  acl: List<u8> = [],
}

// `file` may be a folder, and its `name` is for messages.
pub fn Access.of(file: OpenFile, name: Str) -> Access {
  found = file_details.metadata_of(file)
  acl: List<u8> = match FileInfo.get_attribute(file, acl_attribute) {
    :ok(bytes) => bytes
    :failed(:missing | :unsupported) => []
    :failed(reason) => fail io.Error { path: name, reason }
  }

  Access {
    owner: found.user,
    group: found.group,
    for_owner: Rights.of(found.mode >> 6),
    for_group: Rights.of(found.mode >> 3),
    for_others: Rights.of(found.mode),
    special_bits: found.mode & 0o7000,
    grants: grants_in(acl) else fail io.Error { path: name, reason: :invalid },
    acl,
  }
}

pub fn Access.of_folder(folder: io.Folder) -> Access { Access.of(folder.handle, folder.name) }

// After the version, each entry has a tag, rights and an id. Returns none for any other format.
fn grants_in(acl: [u8]) -> List<Grant>? {
  if not acl.is_empty() and acl.le32(0) != 2 { return none }

  var grants = List<Grant>()
  for at in 4..acl.size by 8 {
    id = Int(try acl.le32(at + 4))
    to = match try acl.le16(at) {
      0x02 => Grantee.user(id)
      0x04 => Grantee.own_group
      0x08 => Grantee.group(id)
      0x01 | 0x10 | 0x20 => continue  // The owner, the mask and others are in the mode.
      else => return none
    }

    grants.push(Grant { to, rights: Rights.of(try acl.le16(at + 2)) })
  }

  grants
}

pub fn Access.mode(self) -> Int {
  @special_bits | (@for_owner.bits() << 6) | (@for_group.bits() << 3) | @for_others.bits()
}

pub fn Access.with_mode_of(self, other: Access) -> Access {
  Access { ..other, owner: @owner, group: @group, grants: @grants, acl: @acl }
}

// Whether it matters which group this belongs to.
pub fn Access.depends_on_group(self) -> Bool { not @grants.is_empty() or @for_group != @for_others }

pub fn Access.for_everyone(self) -> Rights {
  claim every person: Person { is_at_most(result, rights_of(person, self)) }

  granted = Rights {
    can_read: @grants.all(grant => grant.rights.can_read),
    can_write: @grants.all(grant => grant.rights.can_write),
    can_run: @grants.all(grant => grant.rights.can_run),
  }

  granted.at_most(@for_owner).at_most(@for_group).at_most(@for_others)
}

// Takes from the mode whatever could give anyone but the owner more than `limit` gives them.
pub fn Access.narrowed_to(self, limit: Access) -> Access {
  claim every person: Person {
    person.user == @owner or is_at_most(rights_of(person, result), rights_of(person, limit))
  }

  claim result == Access { ..self, for_group: result.for_group, for_others: result.for_others }

  is_alike = @group == limit.group and @grants == limit.grants
  (common, most) = (limit.for_everyone(), limit.for_owner)
  for_group = @for_group.at_most(if is_alike { limit.for_group.at_most(most) } else { common })

  // Linux ignores an ACL whose mask is empty, so those whom it shut out would count as others.
  keeps_out = is_alike and (@grants.is_empty() or for_group != Rights {})
  for_others = @for_others.at_most(if keeps_out { limit.for_others.at_most(most) } else { common })
  Access { ..self, for_group, for_others }
}

pub data Person { user: Int, groups: Set<Int> }

// This is how Linux decides, for anyone but root.
pub spec fn rights_of(person: Person, access: Access) -> Rights {
  if person.user == access.owner { return access.for_owner }
  if access.grants.is_empty() or access.for_group == Rights {} {
    return if person.groups.has(access.group) { access.for_group } else { access.for_others }
  }

  if not access.grants.any(grant => counts(grant, person, access)) { return access.for_others }
  access.for_group.at_most(Rights {
    can_read: any grant in access.grants {
      counts(grant, person, access) and grant.rights.can_read
    },
    can_write: any grant in access.grants {
      counts(grant, person, access) and grant.rights.can_write
    },
    can_run: any grant in access.grants { counts(grant, person, access) and grant.rights.can_run },
  })
}

// A grant to the person overrides those to their groups.
spec fn counts(grant: Grant, person: Person, access: Access) -> Bool {
  is_named = any other in access.grants { other.to is :user(id) and id == person.user }
  match grant.to {
    :user(id) => id == person.user
    :own_group => not is_named and person.groups.has(access.group)
    :group(id) => not is_named and person.groups.has(id)
  }
}

pub spec fn is_at_most(rights: Rights, limit: Rights) -> Bool {
  (limit.can_read or not rights.can_read)
    and (limit.can_write or not rights.can_write)
    and (limit.can_run or not rights.can_run)
}
