// What a score is worth.
import ./silhouettes { Percent }

pub const star_scores = [75, 85, 95]

pub fn stars(score: Percent) -> Int { star_scores.count(needed => score >= needed) }

expect [0, 74, 75, 84, 85, 94, 95, 100].map(score => stars(score)) == [0, 0, 1, 1, 2, 2, 3, 3]
