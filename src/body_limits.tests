import server/scenarios { Reply }
import ./helpers/archives { Sample, batch_json, nine, p99_threshold, start_archive }
import ./main { with_server }

with scenarios

fn is_too_large(reply: Reply) -> Bool {
  reply.status() == 413 and reply.text_at("error") == "too_large"
}

test "a body may have 65,536 bytes, or 2,000,000 for a batch or a list of thresholds" {
  with_server(() => {
    archive = start_archive("ann")
    (owner, team) = (archive.team.owner, archive.team.path)
    batch = batch_json("checkout", "v1", [Sample { minute: nine }])
    list: Text = "\{\"service\":\"checkout\",\"thresholds\":[{p99_threshold}]}"

    expect owner.post("/teams", `{"name":"Search"}`.pad_end(65_536)).status() == 201
    expect is_too_large(owner.post("/teams", `{"name":"Search"}`.pad_end(65_537)))
    expect archive.pipeline.post("{team}/windows", batch.pad_end(2_000_000)).status() == 201
    expect is_too_large(archive.pipeline.post("{team}/windows", batch.pad_end(2_000_001)))
    expect owner.put("{team}/thresholds", list.pad_end(2_000_000)).status() == 204
    expect is_too_large(owner.put("{team}/thresholds", list.pad_end(2_000_001)))
  })
}

test "an outsider is refused as one, and not for the size of their body" {
  with_server(() => {
    (ours, theirs) = (start_archive("ann"), start_archive("bo"))
    body = `{"service":"checkout","from":"HEAD","to":"v2"}`
    expect is_too_large(ours.send_rename(ours.team.owner, body.pad_end(65_537)))
    expect ours.send_rename(theirs.team.owner, body.pad_end(65_537)).status() == 404
    expect ours.send_rename(theirs.pipeline, body).status() == 401

    batch = batch_json("checkout", "v1", [Sample { minute: nine }])
    expect theirs.team.owner.post("{ours.team.path}/windows", batch).status() == 401
    expect theirs.pipeline.post("{ours.team.path}/windows", batch).status() == 404
  })
}
