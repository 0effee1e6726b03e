import icons { Icon }
import ../rules/grades { star_scores, stars }
import ../rules/silhouettes { Percent }

pub view Stars(score: Percent) {
  <span class="stars" role="img" aria-label={stars(score).with_noun("star", "stars")}>
    for i in 0..star_scores.size {
      <span class.won={i < stars(score)}><Icon name={icons.star}/></span>
    }
  </span>
}
