// What any table of those who are counted says of each.
import fields { Fields }
import ../rules/count { Identity }
import ../rules/register { Code }
import ./row_link { RowLink }

pub data IdentityRow { code: Code, is_household: Bool, status: Text }
pub IdentityRow is Fields

pub fn IdentityRow.new(identity: Identity, confirmed: Set<Identity>) -> IdentityRow {
  status = if confirmed.has(identity) {
    "Once"
  } else if identity.is_stranger() {
    "Perhaps: no household"
  } else {
    "Perhaps: no age or area"
  }

  IdentityRow { code: identity.code(), is_household: identity is :household(_), status }
}

// A household and a participant may have the same code.
pub fn IdentityRow.id(self) -> Text { "{@is_household} {@code}" }

pub view IdentityLink(row: IdentityRow) {
  <RowLink
    label={row.code}
    editor={if row.is_household { :household(row.code) } else { :participant(row.code) }}
  />
}
