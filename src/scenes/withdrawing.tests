// Withdrawing a pit.
import server/scenarios { becomes_true, count_files_containing, power_loss, start }
import /src/main { with_server }
import ./support/forms { jpeg, numbered_form, PitForm, send }
import ./support/pages { open_map }
import ./support/people { everyone, log_in, new_member, Person }
import ./support/replies { listed_ids, path_of }

test "its observer or the office may withdraw a pit, and its files go too" with scenarios {
  with_server(() => {
    (ann, bo) = (new_member("ann"), new_member("bo"))
    added = send(ann, PitForm { photos: [jpeg("the north wall")] })
    path = path_of(added)
    expect bo.delete(path).status() == 403
    expect count_files_containing("the north wall") == 1

    expect log_in(each("ann", "office")).delete(path).status() == 204
    expect ann.get(path).status() == 404 and ann.get(added.text_at("photos.0")).status() == 404
    expect becomes_true(1m, () => count_files_containing("the north wall") == 0)
  })
}

// ## Uploads and withdrawals against a plain list

type FormNumber = Int where 0 <= it <= 2

// `withdraw` counts among all the pits that were ever stored, so some are already gone.
type Action = send(Person, FormNumber) | withdraw(Person, u8) | lose_power

type Actions = List<Action> where it.size <= 16

data ModelPit { id: Text, observer: Person, number: FormNumber, reply: Text }

test "the pits, their files and an open map agree with a plain list" (actions: Actions)
    with scenarios {
  set_time_limit(5m)
  with_server(() => {
    clients = everyone()
    office = clients[2]
    var model = List<ModelPit>(), all_ids = List<Text>(), live = open_map(office)
    for action in actions {
      size_before = model.size
      match action {
        :send(person, number) => {
          reply = send(clients[Int(person)], numbered_form(number))
          if model.first_where(pit => pit.observer == person and pit.number == number)
              is some(pit) {
            expect reply.status() == 200 and reply.body == pit.reply
          } else {
            id = reply.text_at("id")
            expect reply.status() == 201 and not all_ids.has(id)
            all_ids.push(id)
            model.insert(0, ModelPit { id, observer: person, number, reply: reply.body })
          }
        }
        :withdraw(person, pick) => if not all_ids.is_empty() {
          id = all_ids[Int(pick) % all_ids.size]
          expected = match model.first_where(pit => pit.id == id) {
            none => 404
            some(pit) => if person == pit.observer or person == :office { 204 } else { 403 }
          }

          expect clients[Int(person)].delete("/pits/{id}").status() == expected
          if expected == 204 { model.retain(pit => pit.id != id) }
        }
        :lose_power => {
          live.close()
          power_loss()
          start([])
          live = open_map(office)
        }
      }

      expect live.read_for(2s).size == if model.size == size_before { 0 } else { 1 }
      expect listed_ids(office) == model.map(pit => pit.id)
      map = office.get("/map/pits").body
      expect map.count("<tr id=") == model.size
      for at, pit in model {
        expect map.contains(" {at + 1}</td><td>Site {pit.number}</td>")
        expect office.get("/pits/{pit.id}").body == pit.reply
        expect office.get("/pits/{pit.id}/photos/1").bytes() == jpeg("wall {pit.number}")
      }
    }
  })
}
