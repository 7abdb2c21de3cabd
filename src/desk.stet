// Answers the operator's desk.
part of talk

fn respond_to_desk(line: [u8]) -> Text {
  match protocol.parse_for_desk(line) {
    :standing => protocol.standing(database.state().standing())
    :offer(neighbor) => show(neighbor)
  }
}
