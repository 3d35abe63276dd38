import tasks
import server/scenarios
import ./helpers/archives { Sample, start_archive }
import ./main { with_settings }

with scenarios

test "a full team is refused until it deletes a window, and other teams aren't" {
  with_settings(["MAX_WINDOWS_PER_TEAM=2"], () => {
    archive = start_archive("ann")
    id = archive.store("v1", [Sample {}]).text_at("ids.0")
    expect archive.store("v1", [Sample {}]).text_at("error") == "overlap"
    two = [Sample {}, Sample { minute: 10 }]
    expect archive.store("v2", two).text_at("error") == "too_many_windows"
    expect start_archive("bo").store("v2", two).status() == 201

    expect archive.team.owner.delete("{archive.team.path}/windows/{id}").status() == 204
    expect archive.store("v2", two).status() == 201
  })
}

test "pipelines that store at once don't pass the quota between them" {
  with_settings(["MAX_WINDOWS_PER_TEAM=2"], () => {
    archive = start_archive("ann")
    statuses =
      simulate(only: [], () => tasks.map_index(3, i => archive.store("v{i}", [Sample {}]).status()))
    expect statuses.sorted() == [201, 201, 409]
  })
}
