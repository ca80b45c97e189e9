// The pencil that lies over a trial's marks: hatching for the first trial, and dots for the second.
import ../rules/worksheet { Worksheet }
import ./placing { centered_on }

const hatching = "M-42-14L-14-42M-42 14L14-42M-39 39L39-39M-14 42L42-14M14 42L42 14"
const dots = "M-26-26h0M0-26h0M26-26h0M-26 0h0M26 0h0M-26 26h0M0 26h0M26 26h0"

pub view PencilMarks(worksheet: Worksheet) {
  for cell in worksheet.marks.cells() key (cell.x, cell.y) {
    trial = worksheet.trial_of(cell) else continue
    <g transform={centered_on(cell)}><Pencil trial={trial}/></g>
  }
}

pub view Pencil(trial: Size) {
  <g class="pencil pencil-{trial}">
    <rect x="-44" y="-44" width="88" height="88" rx="12"/>
    <path d={if trial == 1 { hatching } else { dots }}/>
  </g>
}
