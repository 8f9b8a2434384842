pub fn person(name: Name) -> Person {
  Person { name, email: Email.read("{name}@example.com") else panic("not an address") }
}

pub fn bakery(first: Name = "Ann", second: Name = "Bo") -> Details {
  Details {
    title: "The bakery",
    background: "",
    sides: Pair { first: person(first), second: person(second) },
  }
}

pub fn titled(title: Title) -> Wording {
  Wording { title, wants: Pair { first: "", second: "" }, if_shared: "" }
}
