import widgets/dialog
import widgets/toasts
import widgets/tooltips
import ./console
import ./keys
import ./rules/placing
import ./views/advice_panel { AdvicePanel }
import ./views/allowance_chart { AllowanceChart }
import ./views/booking { Booking }
import ./views/help { Help }
import ./views/machine_table { MachineTable }
import ./views/meter_chart { MeterChart }
import ./views/neighbor_cards { NeighborCards }
import ./views/report { Report }
import ./views/site_map { SiteMap }
import ./views/strips { Strips }
import ./views/top_bar { TopBar }

// Proposals that were used by themselves could lose a cheaper layout that had been found before.
claim never uses placing.proposals except [placing.search]

view Page() {
  <div class="console dark" on.keydown={keys.press(event)}>
    <TopBar/>
    <main>
      <div class="site-column">
        <NeighborCards/>
        <SiteMap/>
      </div>
      <div class="desk-column">
        if console.day.is_over() { <Report/> } else { <AdvicePanel/> }
        <Strips/>
        <MachineTable/>
      </div>
      <div class="charts"><AllowanceChart/><MeterChart/></div>
    </main>
    <Booking/>
    <Help/>
    <dialog.ConfirmDialog/>
    <toasts.ToastList/>
    <tooltips.Tooltips/>
  </div>
}
