// The part of the page that's for building the model: how to do it, and the sheets to print.
import icons { Icon }
import ./design
import ./numbering
import ./sheets/foil_sheet { FoilSheet }
import ./sheets/map_sheet { MapSheet }
import ./sheets/printout
import ./sheets/stay_sheet { StaySheet }
import ./sheets/steps { StepList, StepSheet }
import ./sheets/strip_sheet { StripSheet }

live sheets = printout.sheets_for(design.ribs, design.suitcase)
live strip_count = @sheets.sum(sheet => sheet.strip_count())
live stay_count = @sheets.sum(sheet => sheet.stay_count())
live fastener_count = design.ribs.sum(rib => numbering.joint_count(rib.pairs()))

pub view PrintButton() {
  <button disabled={@sheets.is_empty()} on.click={Window.print()}>
    <Icon name={icons.printer}/>"Print everything"
  </button>
}

pub view Totals() {
  <p class="totals">
    "{@strip_count} strips · {@stay_count} stays · {@fastener_count} fasteners · {@sheets.size} sheets"
  </p>
}

pub view Workshop() {
  <section class="workshop light" id="build">
    <header>
      <hgroup><h2>"Build it from cardboard"</h2><Totals/></hgroup>
      <PrintButton/>
    </header>
    <StepList has_plan={not @sheets.is_empty()}/>
    if @sheets.is_empty() {
      <p class="empty">"Draw a rib, and its strips will appear here."</p>
    }
    for note in @sheets.flat_map(sheet => sheet.notes()) { <p class="no-foil">{note}</p> }
    <div class="sheets">
      for index, sheet in @sheets key index {
        place = "sheet {index + 1} of {@sheets.size}"
        match sheet {
          :strips(held) => <StripSheet sheet={held} place={place}/>
          :stays(held) => <StaySheet held={held} place={place}/>
          :map(map) => <MapSheet map={map} place={place}/>
          :foil(piece) => <FoilSheet piece={piece} place={place}/>
          :steps => <StepSheet place={place}/>
        }
      }
    </div>
  </section>
}
