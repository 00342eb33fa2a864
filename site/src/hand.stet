// A khmissa with henna on it. Each size adds to the one before, in the geometric style of Fes.
import ../../share/designs { DesignSize }

pub view Hand(size: DesignSize, ...svg) {
  <svg class="hand" data-size={size.name} viewBox="0 0 100 130" aria-hidden="true" ...>
    <path
      class="skin"
      d="M32 128V106C22 101 17 92 15 80C14 72 10 66 4 62C12 54 22 58 25 66V22a8.3 8.3 0 0 1 16.6 0V12a8.4 8.4 0 0 1 16.8 0V22a8.3 8.3 0 0 1 16.6 0V66C78 58 88 54 96 62C90 66 86 72 85 80C83 92 78 101 68 106V128Z"
    />
    <path class="skin" d="M41.6 22V56M58.4 22V56"/>
    <Fingertips/>
    if size.rank() >= DesignSize.small.rank() { <Star/> }
    if size.rank() >= DesignSize.medium.rank() { <Medallion/> }
    if size.rank() >= DesignSize.large.rank() { <Fingers/> }
    if size is :grand { <Cuff/> }
  </svg>
}

view Fingertips() {
  <path
    class="solid"
    d="M25.4 26V22a7.9 7.9 0 0 1 15.8 0V26ZM42 16V12a8 8 0 0 1 16 0V16ZM58.8 26V22a7.9 7.9 0 0 1 15.8 0V26ZM4 62C9 57.5 14 57.5 18 59.5L12 70.5C10 67 7 64 4 62ZM96 62C91 57.5 86 57.5 82 59.5L88 70.5C90 67 93 64 96 62Z"
  />
}

view Star() {
  <path class="line" d="M43 73H57V87H43ZM50 70L60 80L50 90L40 80Z"/>
  <circle class="solid" cx="50" cy="80" r="3"/>
}

view Medallion() {
  <path class="line" d="M50 64L66 80L50 96L34 80ZM26 30H41M42 20H58M59 30H74"/>
  <path class="dots" d="M50 58L72 80L50 102L28 80Z"/>
}

view Fingers() {
  for x in [33, 50, 67] {
    <path class="line" d="M{x} 34l5 5l-5 5l-5-5ZM{x} 44l5 5l-5 5l-5-5Z"/>
  }
  <path class="line" d="M50 24l5 5l-5 5l-5-5ZM15 74L21 63M85 74L79 63"/>
  <path
    class="solid"
    d="M32 58l4 4l-4 4l-4-4ZM68 58l4 4l-4 4l-4-4ZM30 90l4 4l-4 4l-4-4ZM70 90l4 4l-4 4l-4-4Z"
  />
}

view Cuff() {
  <path class="solid" d="M32 107H68V111H32ZM32 124H68V128H32Z"/>
  <path class="line" d="M32 113l6 9l6-9l6 9l6-9l6 9l6-9M32 122l6-9l6 9l6-9l6 9l6-9l6 9"/>
}
