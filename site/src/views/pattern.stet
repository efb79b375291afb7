// A desk's pattern in words and pictures, such as "Wagon with Pond or Bucket".
import ../art/props { Pictogram }
import ../form { Answer, Field }

pub view Pattern(pattern: [Answer]) {
  groups = Field.all.map(field => field.answers().filter(answer => pattern.has(answer)))

  <span class="pattern">
    for place, group in groups.filter(answers => not answers.is_empty()) key place {
      if place > 0 { <em>" with "</em> }
      <span class="alternatives">
        for at, answer in group key answer {
          if at > 0 { <em>" or "</em> }
          <span class="alternative"><Pictogram answer={answer}/>{answer.label}</span>
        }
      </span>
    }
  </span>
}
