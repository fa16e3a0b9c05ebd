// Small pieces that several panels use.
import ../colors { color_of, initial_of }
import ../news { News }
import ../rules/ledger { Developer }
import ../sprites { Shape }

pub view Badge(developer: Developer?) {
  <span class="initial" style.background-color={color_of(developer)} aria-hidden="true">
    {initial_of(developer)}
  </span>
}

pub view Bulletin(news: News) {
  <div class="news" role="status">
    <h3>{news.headline}</h3>
    if not news.lines.is_empty() { <p>{news.lines.join(" ")}</p> }
    for year in news.years {
      <h4>"Year {year.number}"</h4>
      <p><b>"{year.news.headline}."</b>" {year.news.lines.join(" ")}"</p>
    }
  </div>
}

pub view Sprite(shapes: [Shape], half_width: Int = 21) {
  <svg
    class="sprite"
    viewBox="{-half_width} {-half_width} {2 * half_width} {2 * half_width}"
    aria-hidden="true"
  >
    for i, shape in shapes key i {
      <path d={shape.path} fill={shape.fill} stroke={shape.stroke}/>
    }
  </svg>
}
