// Answers the operator's desk.
part of talk

fn respond_to_desk(depot: Depot, line: [u8]) -> Text {
  match protocol.parse_for_desk(line) {
    :standing => protocol.standing(database.state().standing())
    :offer(neighbor) => reply_with_offer(depot, database.state().standing(), neighbor)
  }
}
