// The rows of windows, and of the thresholds on them.
part of access

// ## Windows

pub type Windows {}

Windows is tables.OfTenant {
  name = "metric_window"
  tenant_column = "team"

  // A window stays as it was stored, but for its release. `stet test` rejects a statement that
  // would change anything else.
  fixed = [
    "id", "service", "metric", "kind", "starts_at", "ends_at", "length_seconds", "mix", "figures",
  ]

  // A list of thresholds is found by a name too, but clearing one leaves every window.
  outlives = ["service", "release"]
}

pub Windows is row_ids.Table {
  Key = uuid.Uuid
  fn column() -> row_ids.Column { Windows.whole().ids_in("id") }
}

pub fn Pipeline.windows(self) -> sql.Writable<Windows> { Windows.writable(@team) }
pub fn Engineer.windows(self) -> sql.Rows<Windows> { Windows.readable(@team) }
pub fn Asker.windows(self) -> sql.Rows<Windows> { Windows.readable(@team) }
pub fn Owner.windows(self) -> sql.Writable<Windows> { Windows.writable(@team) }

// ## Thresholds

pub type ThresholdLists {}

ThresholdLists is tables.OfTenant {
  name = "threshold_list"
  tenant_column = "team"
}

pub fn Engineer.threshold_lists(self) -> sql.Rows<ThresholdLists> { ThresholdLists.readable(@team) }

pub fn Asker.threshold_lists(self) -> sql.Rows<ThresholdLists> { ThresholdLists.readable(@team) }

pub fn Owner.threshold_lists(self) -> sql.Writable<ThresholdLists> {
  ThresholdLists.writable(@team)
}
