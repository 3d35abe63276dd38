import server/scenarios { anonymous }
import ./accounts { sign_up }
import ./main { with_server }

with scenarios

test "anyone who has joined can start a team, under any name" {
  with_server(() => {
    body = `{"name":"Payments"}`
    expect anonymous().post("/teams", body).status() == 401
    (first, second) = (sign_up("ann").post("/teams", body), sign_up("bo").post("/teams", body))
    expect first.status() == 201 and first.text_at("name") == "Payments"
    expect second.text_at("id") != first.text_at("id")
  })
}
