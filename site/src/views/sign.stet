// Each mark has a sign, which is on its brush and in a hint's rings.
import ../rules/plan { Mark }

pub view Sign(mark: Mark) {
  <g class="sign sign-{mark.name}">
    <rect x="-26" y="-26" width="52" height="52" rx="10"/>
    match mark {
      :floor => <path class="boards" d="M-24-12H24M-24 0H24M-24 12H24"/>
      :furniture => <path class="armchair" d="M-12-17H12V3H-12ZM-18-3V12H18V-3M-13 12V18M13 12V18"/>
      :undecided => <path class="eraser" d="M17 15H-8L-18 5L4-17L18-3L0 15M-9-4L5 10"/>
    }
  </g>
}
