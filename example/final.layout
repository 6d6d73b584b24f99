# A grand final. It has two faults on purpose, which the checker finds.

block card {
  panel id=card width=fill padding=6 {
    row width=fill gap=8 align-y=center {
      box width=48 height=48  # the portrait
      column {
        name
        text "{role}" font=small
      }
    }
  }
}

block team_name {
  row width=fill gap=12 align-x=center align-y=center {
    box width=44 height=44  # the logo
    text "{team}" font=title
  }
}

screen width=1920 height=1080 font=body {
  panel id=scoreboard anchor=top width=960 padding=10,16 {
    row width=fill gap=16 align-y=center {
      each team side=blue { use team_name }
      text "12 : 9" font=title
      each team side=red { use team_name }
    }
  }

  column id=blue_lineup anchor=left x=16 width=220 gap=6 {
    each player side=blue { use card }
  }

  column id=red_lineup anchor=right x=16 width=220 gap=6 {
    each player side=red { use card }
  }

  panel id=matchups hidden anchor=bottom y=24 padding=16 gap=8 {
    text "포지션별 맞대결" font=title width=fill align-x=center
    each role {
      row gap=24 align-y=center {
        each player side=blue { name width=240 align-x=right }
        text "{role}" font=small width=60 align-x=center
        each player side=red { name width=240 }
      }
    }
  }

  panel id=sponsor hidden anchor=bottom-right x=260 y=24 padding=12 gap=6 {
    text "Presented by" font=small
    text "Hanbit Telecom" font=title
  }
}

scene gameplay
scene draft show=matchups hide=scoreboard,blue_lineup,red_lineup
scene replay show=sponsor hide=blue_lineup,red_lineup
