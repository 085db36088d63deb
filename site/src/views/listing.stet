// A list in a sentence, as `words.list` writes one, whose items have markup of their own.
import ../words { joint_before }

pub view Listing<T: Copy + Owned>(items: [T], item: view(T)) {
  for index, listed in items key index {
    {joint_before(index, items.size)}
    item(listed)
  }
}
