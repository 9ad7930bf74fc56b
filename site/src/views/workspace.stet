// The sheets, in two panes or on a phone in one.
import extra/panes { Pane, Panes }
import widgets/tabs
import ../place { Sheet }
import ./pull_sheet { PullSheet }
import ./quotes { Quotes }
import ./script_sheet { ScriptSheet }
import ./story { Story }
import ./transcripts { Transcripts }

const narrow_window = "(max-width: 760px)"
const layout = [Pane { label: "Sources", least: 340 }, Pane { label: "The edit", least: 360 }]

pub view Workspace() {
  var is_narrow = Window.matches_media(narrow_window)

  task follow_window {
    loop {
      await Window.wait_for(["resize"])
      @is_narrow = Window.matches_media(narrow_window)
    }
  }

  <main>
    if @is_narrow {
      <Sheets id="sheets" sheets={Sheet.all} selected={place.last_sheet}/>
    } else {
      <Panes panes={layout}>
        view pane(index) {
          if index == 0 {
            <Sheets
              id="sources"
              sheets={Sheet.all.filter(sheet => sheet.is_source)}
              selected={place.source_sheet}
            />
          } else {
            <Sheets
              id="edit"
              sheets={Sheet.all.filter(sheet => not sheet.is_source)}
              selected={place.story_sheet}
            />
          }
        }
      </Panes>
    }
  </main>
}

view Sheets(id: HtmlName, sheets: [Sheet], selected: Sheet) {
  <section class="sheets" class.is-source={selected.is_source} class.on-paper={selected != :story}>
    <tabs.Tabs
      id={id}
      class="tabs"
      aria-label="Sheets"
      items={sheets}
      selected={selected}
      on.select={place.open(value)}
    >
      view label(sheet) { {sheet.label} }
    </tabs.Tabs>
    <tabs.Panel id={id} class="panel">
      // The two long sheets stay drawn while they're hidden, so that they keep their place.
      for sheet in sheets.filter(sheet => sheet == selected or sheet is :transcripts | :story) {
        <div class="sheet" class.away={sheet != selected}><Contents sheet={sheet}/></div>
      }
    </tabs.Panel>
  </section>
}

view Contents(sheet: Sheet) {
  match sheet {
    :transcripts => <Transcripts/>
    :quotes => <Quotes/>
    :story => <Story/>
    :script => <ScriptSheet/>
    :pull_list => <PullSheet/>
  }
}
