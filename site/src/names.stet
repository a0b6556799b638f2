// A list of names in a line of text. Each is in a <bdi>, or two in Arabic would change places.

pub view Names(names: [Text], before_last: Str = ", ") {
  for i, name in names key i {
    if i > 0 {
      {if i == names.size - 1 { before_last } else { ", " }}
    }
    <bdi>{name}</bdi>
  }
}
