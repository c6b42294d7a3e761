// A run of tube numbers. None may break at its hyphen, where half of it could be misread.
import ../rules/survey { Tube }

pub view TubeNumbers(tubes: List<Tube>) {
  for index, tube in tubes {
    if index > 0 { ", " }
    <span style.white-space="nowrap">{tube.id.label()}</span>
  }
}
