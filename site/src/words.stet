// What the line under the parcel says.
import ./rules/board { Refusal }

pub table excuse(refusal: Refusal) -> Str {
  :already_home => "is busy licking the stamp."
  :too_far      => "can't get that far at once."
  :taut_string  => "can't get under taut string. Look for a slack loop."
  :address      => "mustn't eat the address!"
  :trail        => "won't cross a trail."
  :wrong_stamp  => "won't touch another snail's stamp."
}
