import widgets/toasts
import widgets/tooltips
import ./console
import ./dragging
import ./views/advice_panel { AdvicePanel }
import ./views/allowance_chart { AllowanceChart }
import ./views/machine_table { MachineTable }
import ./views/meter_chart { MeterChart }
import ./views/neighbor_cards { NeighborCards }
import ./views/report { Report }
import ./views/site_map { SiteMap }
import ./views/top_bar { TopBar }

view Page() {
  <div class="console dark" on.keydown.escape={dragging.cancel()}>
    <TopBar/>
    <main>
      <div class="site-column">
        <NeighborCards/>
        <SiteMap/>
      </div>
      <div class="desk-column">
        if console.day.is_over() { <Report/> } else { <AdvicePanel/> }
        <MachineTable/>
      </div>
      <div class="charts"><AllowanceChart/><MeterChart/></div>
    </main>
    <toasts.ToastList/>
    <tooltips.Tooltips/>
  </div>
}
