// Who may write in a thread. These keep that half of rule 12 of NOTES.md, and `access.thread` says
// who may read one.
part of state

inline fn keep_thread_rules(before: State, after: State, edit tx: saved_state.Tx) {
  // Rule 12.
  kept_messages = tx.keeps_rule(
    "a message never changes",
    after.messages.all_old_rows(before.messages, _ => false),
  )
  proved require kept_messages

  // Rule 12.
  kept_threads = tx.keeps_rule(
    "only a letter's signers and the owner write in its thread, each as themselves",
    after.messages.all_changes(before.messages, (key, _, now) => {
      is_own_message(opened(now), before.sent.get(key.0), tx.user_id, before)
    }),
  )
  proved require kept_threads
}

fn is_own_message(added: Message?, sent: SentLetter?, user_id: Str, before: State) -> Bool {
  message = added else return false
  letter = sent else return false
  user = before.people.get(user_id) else return false
  match message.author {
    :a_signer => user.standing() is :resident and letter.signatures.has(user_id)
    :signer(signature) => user.standing() is :resident
      and letter.signatures.get(user_id) == signature
      and message.content is :words(_)
    :owner(name) => user.standing() is :owner and name == user.name and message.content is :words(_)
  }
}
