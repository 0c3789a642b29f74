// Every field for whole liters. Its range is that of the type that it's tied to.

// `on.refuse` comes in place of the browser's own message, which is only "This isn't valid."
pub view LitersInput(on.refuse, ...input) {
  <input inputmode="numeric" on.invalid.prevent={on.refuse()} .../>
}
