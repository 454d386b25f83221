// What a district had accepted in the year before, which is shown beside its request.
import ./plan { TransformerSize }
import ./request { Counts, Needs }

// `sizes` are those that were listed then.
pub data LastYear { sizes: List<TransformerSize>, needs: Needs }

// This goes by the rating, since a size that's removed and listed again gets a new id.
pub fn LastYear.counts(self, size: TransformerSize) -> Counts {
  same = @sizes.first_where(it => it.rating == size.rating) else return Counts {}
  @needs.counts(same.id)
}

// These include the sizes that have since been removed.
pub fn LastYear.totals(self) -> Counts { @needs.totals() }
