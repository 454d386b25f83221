// What a district had accepted in the year before, which is shown beside its request.
import ./plan { TransformerSize }
import ./request { Line, Needs }

// `sizes` are those that were listed then.
pub data LastYear { sizes: List<TransformerSize>, needs: Needs }

pub data Totals { planned: Int, spares: Int }

// This goes by the rating, since a size that's removed and listed again gets a new id.
pub fn LastYear.line_for(self, size: TransformerSize) -> Line {
  same = @sizes.first_where(it => it.rating == size.rating) else return Line { size_id: size.id }
  @needs.line(same.id)
}

// These include the sizes that have since been removed.
pub fn LastYear.totals(self) -> Totals {
  Totals {
    planned: @needs.lines.sum(line => Int(line.planned)),
    spares: @needs.lines.sum(line => Int(line.spares)),
  }
}
