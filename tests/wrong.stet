// How the programs in test/ and slow/ fail.

// `name` is the input that was tried.
pub data Wrong { name: Text, what: Text }

Wrong is Shown {
  fn text(self) -> Text { "{@name}: {@what}" }
}
