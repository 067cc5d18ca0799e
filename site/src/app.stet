// A calibration log that measures drift, and prepares the evidence for changing an interval.
import widgets/dialog
import ./layout { Layout, NotFound }
import ./plant
import ./screens/data_screen
import ./screens/evidence
import ./screens/gauge_screen
import ./screens/model_screen
import ./screens/models
import ./screens/reviews
import ./screens/schedule

// No screen records an approval, or erases gauges, without asking first.
claim before plant.approve(_, _, _) { dialog.confirm returned true }
claim before plant.delete(_) { dialog.confirm returned true }
claim before plant.replace_all(_) { dialog.confirm returned true }
claim before plant.remove_sample() { dialog.confirm returned true }

view Missing() at else in Layout { <NotFound what="page"/> }
