// How answers are written and drawn.
import icons { Icon }
import ../../src/gathering { Answer }

pub table answer_label(answer: Answer) -> Str {
  :yes             => "Yes"
  :could_rearrange => "Could rearrange"
  :no              => "No"
}

pub view AnswerIcon(answer: Answer) {
  match answer {
    :yes => <Icon name={icons.check}/>
    :could_rearrange => <Icon name={icons.shuffle}/>
    :no => <Icon name={icons.x}/>
  }
}
