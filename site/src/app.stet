// A calibration log that measures drift, and prepares the evidence for changing an interval.
import widgets/dialog
import ./archive
import ./forms/decision_form
import ./layout { Layout, NotFound }
import ./parts/gauge_menu
import ./plant
import ./rules/gauge { Gauge }
import ./sample
import ./screens/data_screen
import ./screens/evidence
import ./screens/gauge_screen
import ./screens/model_screen
import ./screens/models
import ./screens/reviews
import ./screens/schedule

// No screen records an approval, or erases gauges, without asking first.
claim before plant.approve(_, _, _) { dialog.confirm returned true }
claim before archive.delete(_) { dialog.confirm returned true }
claim before archive.replace_all(_) { dialog.confirm returned true }

// There's no way around the engineer's question, and a yes to another one isn't an approval. The
// sample's approvals are of made-up gauges, which can't be saved over any other.
claim never uses archive.save_approved except [plant.approve]
claim never uses Gauge.approve except [plant.approve, sample.plant]
claim never uses plant.approve except [decision_form.ask_to_approve]

// Nor is a failure signed for, or a tolerance changed, on the side.
claim never uses Gauge.change_tolerance except [plant.change_tolerance]
claim never uses Gauge.sign_off except [plant.sign_off]
claim never uses Gauge.decline except [plant.decline, sample.plant]

// Nor can other code get a new interval by replacing a gauge, or by deleting it and adding it
// again.
claim never uses archive.replace_all except [data_screen.restore]
claim never uses archive.delete except [gauge_menu.ask_to_delete, plant.remove_sample]

// A retired gauge has no due date, so nothing retires one on the side, or without asking first.
claim before plant.set_retired(_, is_retired) { not is_retired or dialog.confirm returned true }
claim never uses Gauge.set_retired except [plant.set_retired]

view Missing() at else in Layout { <NotFound what="page"/> }
