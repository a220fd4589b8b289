// The editor's state. This module knows nothing about the screen.
import ./chart { Chart }

pub data App { chart: Chart }

pub fn App.new() -> App { App { chart: Chart.new() } }
