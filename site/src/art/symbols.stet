// The pictures that stand for a form's color, stamp and subject, wherever they appear.
import ../forms { Color, Stamp, Subject }

pub const ink: Literal = "#2b2833"

pub table paper_of(color: Color) -> Literal {
  :blue   => "#8ec3f5"
  :pink   => "#f9a8c6"
  :yellow => "#fbe272"
  :green  => "#97d98f"
}

// Each outline fits a square of 24 units.
pub table stamp_outline(stamp: Stamp) -> Literal {
  :urgent   => "M15 1 4 14h6l-2 9L20 9h-7z"
  :approved => "M1 13l4-4 4 5L19 3l4 4L9 22z"
  :void     => "M2 6l4-4 6 6 6-6 4 4-6 6 6 6-4 4-6-6-6 6-4-4 6-6z"
  :secret   => "M4 10h2V7a6 6 0 0 1 12 0v3h2v13H4zM9 10h6V7a3 3 0 0 0-6 0zM10.5 14v5h3v-5z"
}

pub table subject_outline(subject: Subject) -> Literal {
  :geese     => "M0 5l4-2c1-3 6-3 6 1 0 3-2 5-1 8 5-2 9 1 15-3 0 7-3 10-9 11v2h2v2H9v-2h3v-2c-6 0-8-3-8-6s2-5 2-8z"
  :hats      => "M5 2h14l-1 11H6zM6 15h12v2h6c0 3-2 4-4 4H4c-2 0-4-1-4-4h6z"
  :cheese    => "M1 10 15 2c4 1 7 4 8 8zM1 11.5h22V22H1zM5 16a2 2 0 1 0 4 0 2 2 0 1 0-4 0M13 17a3 3 0 1 0 6 0 3 3 0 1 0-6 0"
  :ghosts    => "M3 23V10a9 9 0 0 1 18 0v13l-4.5-4-4.5 4-4.5-4zM7 10a2 2.5 0 1 0 4 0 2 2.5 0 1 0-4 0M13 10a2 2.5 0 1 0 4 0 2 2.5 0 1 0-4 0"
  :umbrellas => "M0 13a12 12 0 0 1 24 0H13.3v7a3.8 3.8 0 0 1-7.6 0h2.5a1.2 1.2 0 0 0 2.5 0v-7z"
  :moon      => "M12 1a11 11 0 1 0 11 14A9 9 0 0 1 12 1z"
}

pub view StampSymbol(stamp: Stamp) {
  <svg viewBox="0 0 24 24" width="1em" height="1em" aria-hidden="true">
    <path d={stamp_outline(stamp)} fill="currentColor" fill-rule="evenodd"/>
  </svg>
}

pub view SubjectSymbol(subject: Subject) {
  <svg viewBox="0 0 24 24" width="1em" height="1em" aria-hidden="true">
    <path d={subject_outline(subject)} fill="currentColor" fill-rule="evenodd"/>
  </svg>
}

pub view ColorSymbol(color: Color) {
  <svg viewBox="0 0 24 24" width="1em" height="1em" aria-hidden="true">
    <path d="M2 0h14l6 6v18H2z" fill={paper_of(color)}/>
    <path d="M16 0v6h6z" fill={ink} opacity="0.3"/>
  </svg>
}
