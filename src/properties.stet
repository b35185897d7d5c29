// The properties that a maintainer can ask for. README.md defines each.
import ./analysis { Analysis }

pub type Property =
  | square
  | tall
  | wide
  | symmetric
  | skew_symmetric
  | hermitian
  | structurally_symmetric
  | unsymmetric
  | diagonal
  | tridiagonal
  | banded
  | lower_triangular
  | upper_triangular
  | zero_on_diagonal
  | single_block
  | multiple_blocks
  | empty_rows
  | empty_columns
  | real
  | integer
  | complex
  | pattern
  | small
  | medium
  | large

pub fn of(analyzed: Analysis) -> List<Property> {
  Property.all.filter(property => property.holds_for(analyzed))
}

pub fn Property.holds_for(self, analyzed: Analysis) -> Bool {
  shape = analyzed.structure
  band = shape.bandwidth
  match self {
    :square => shape.rows == shape.columns
    :tall => shape.rows > shape.columns
    :wide => shape.rows < shape.columns
    :symmetric => shape.symmetry.symmetric
    :skew_symmetric => shape.symmetry.skew_symmetric
    :hermitian => shape.symmetry.hermitian
    :structurally_symmetric => shape.symmetry.structural
    :unsymmetric => shape.rows == shape.columns and not shape.symmetry.symmetric
    :diagonal => band.lower == 0 and band.upper == 0
    :tridiagonal => band.lower == 1 and band.upper == 1
    :banded => max(band.lower, band.upper) <= max(shape.rows, shape.columns) / 10
    :lower_triangular => band.lower > 0 and band.upper == 0
    :upper_triangular => band.lower == 0 and band.upper > 0
    :zero_on_diagonal => shape.diagonal_nonzeros < min(shape.rows, shape.columns)
    :single_block => shape.blocks.count == 1
    :multiple_blocks => shape.blocks.count > 1
    :empty_rows => shape.blocks.empty_rows > 0
    :empty_columns => shape.blocks.empty_columns > 0
    :real => analyzed.field is :real
    :integer => analyzed.field is :integer
    :complex => analyzed.field is :complex
    :pattern => analyzed.field is :pattern
    :small => shape.nonzeros < 1_000
    :medium => 1_000 <= shape.nonzeros < 100_000
    :large => shape.nonzeros >= 100_000
  }
}
