import ../rules/names { Name }

// Puts a room's name, if it has one, ahead of the words about it. A name that's written from right
// to left is kept from reordering them.
pub view NameTag(name: Name?) {
  if name is some(text) {
    <bdi class="room-name">{text}</bdi>
    " · "
  }
}
